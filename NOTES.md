# Notes

## Open questions about the spec
- **Can a crew have several languages?** The spec says "their language", so a crew has one. Record a mixed crew as one crew for each language.
- **How often is an important notice repeated?** The spec gives no number. In each stay, a routine notice is required once, an important one twice and a critical one three times.
- **Whose acknowledgement frees the screen?** A crew stops needing a notice only when all of its workers have acknowledged it.
- **What counts as a chance to read?** One finished showing that counts for the crew, and that a display really fetched. The service can't tell whether the display then played it.

## Rules that must always hold
1. Two notices are never on one screen at the same time.
2. A notice is never shown for less than its reading time.
3. A showing counts for my crew only if it's wholly within our stay at that screen, and in our language.
4. Every required showing is either in the rotation or reported as unplaced.
5. A showing that a display has been given is never moved or taken back.
6. A notice stays on for my crew until every one of us has acknowledged it.
7. Only supervisors post notices, only planners record stays, and a display acts only for its own screen.
