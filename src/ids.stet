// Ids that come from the airline's own systems. They're compared exactly, and are safe in a path.

const id_bytes = ascii_set_where(byte => byte is 'a'..='z' | 'A'..='Z' | '0'..='9' | '-' | '_')

pub type Id = Text
  where 1 <= it.size <= 64 and it.bytes.all(byte => id_bytes.has(byte)),
    "must be 1 to 64 letters, digits, hyphens or underscores"

pub type CarrierCode = Text
  where 2 <= it.size <= 3 and is_capitals_and_digits(it), "must be an airline's code, such as LH"

pub fn is_capitals_and_digits(text: Str) -> Bool {
  text.bytes.all(byte => byte is 'A'..='Z' | '0'..='9')
}
