# Notices on Shared Screens

An HTTP service that arranges factory notices into rotations for shared displays. SPEC.md describes it.
