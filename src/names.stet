// The kinds of short text that callers choose.

// The id of a screen, a crew or a worker. It has one spelling, and is safe in a path.
pub type Code = Text where is_code(it), "must be 1 to 64 of a-z, 0-9, - and _"

pub type Name = Text where not it.is_blank() and it.size <= 200, "must be 1 to 200 bytes of text"

// A tag such as "th" or "zh-hans". It's in lower case, so that equal languages are equal texts.
pub type Language = Text where is_code(it), "must be a language tag in lower case"

// What a badge reader reports, which is compared exactly.
pub type Badge = Text where 1 <= it.size <= 128, "must be 1 to 128 bytes of text"

fn is_code(text: Str) -> Bool {
  1 <= text.size <= 64 and text.bytes.all(byte => byte is 'a'..='z' | '0'..='9' | '-' | '_')
}

expect is_code("gowning-2_east")
expect not is_code(each("", "Gowning", "a/b", "a b"))
