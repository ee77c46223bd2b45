// The name of a zone or an address. It's one word of the protocol, and is never "-", which replies
// use for "no zone".
pub type Name = Text where is_name(it)

fn is_name(text: Str) -> Bool {
  1 <= text.size <= 64
    and (text.bytes[0].is_letter() or text.bytes[0].is_digit())
    and text.bytes.all(c => c.is_letter() or c.is_digit() or c is '-' | '_' | '.' | ':' | '/')
}

// A word that isn't a name is never copied, however long it is.
pub fn from_word(word: Str) -> Name? {
  if is_name(word) { word } else { none }
}

pub fn or_dash(zone: Name?) -> Text {
  if zone is some(name) { name } else { "-" }
}
