// The kinds of text that callers send.
import error

// An id that can go in an address as it is.
pub type Slug = Text where is_slug(it), "must be 1 to 40 lower-case letters, digits or hyphens"

pub type CityName = Text where is_phrase(it, 60), "must be one trimmed line of 1 to 60 bytes"

pub fn is_slug(text: Str) -> Bool {
  1 <= text.size <= 40 and text.bytes.all(byte => byte is 'a'..='z' | '0'..='9' | '-')
}

pub fn is_phrase(text: Str, max_bytes: Int) -> Bool {
  1 <= text.size <= max_bytes
    and text.trim() == text
    and not text.char_list().any(char => char.is_unsafe_to_print() and not is_direction_mark(char))
}

// This is asked only of a new name or wording, and not by their types, since a stored one may fail.
pub fn is_visible(text: Str) -> Bool {
  text.char_list()
    .any(char => not (char.is_space() or is_direction_mark(char) or is_zero_width(char)))
}

pub fn check_visible(field: Str, text: Str) {
  if not is_visible(text) {
    fail error.with_field(error.bad_request("must have a visible character"), field)
  }
}

fn is_zero_width(char: Char) -> Bool { char is '\u{200B}'..='\u{200D}' | '\u{2060}' | '\u{FEFF}' }

// Hebrew and Arabic text may need these. Unlike an override, a mark can't reverse a word's letters.
fn is_direction_mark(char: Char) -> Bool { char is '\u{200E}' | '\u{200F}' | '\u{61C}' }

expect is_slug("sao-paulo-2") and not is_slug("") and not is_slug("Lisbon") and not is_slug("a/b")
expect is_phrase("São Paulo", 10) and not is_phrase("São Paulo", 9)
expect ["", " ", "Porto ", "a\nb"].all(text => not is_phrase(text, 10))
