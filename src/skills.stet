// Topics, languages and grades.

// The name of a topic, a language or a tier. It has one spelling, so that `==` can compare it.
pub type Code = Text where is_code(it), "must have 1 to 40 lower-case letters, digits and hyphens"

fn is_code(text: Str) -> Bool {
  1 <= text.size <= 40 and text.bytes.all(byte => byte is 'a'..='z' | '0'..='9' | '-')
}

expect is_code("pt-br") and is_code("a".repeat(40))
expect not is_code(each("", "PT", "pt_br", "é", "a".repeat(41)))
