// The names that travel in the protocol. None can hold a space or a line break, so a name can't
// pass for the rest of a message.

const max_name_size = 64

pub type Name = Text where is_name(it)
pub type ParcelId = Name
pub type Place = Name

fn is_name(text: Str) -> Bool {
  1 <= text.size <= max_name_size
    and text.bytes.all(c => c is 'a'..='z' | 'A'..='Z' | '0'..='9' | '-' | '_' | '.')
}
