// Pasted text has characters that look like the keyboard's, or like nothing at all.
import unicode

// The text as a proofreader sees it, with plain spaces, hyphens and apostrophes. Names, seals and
// weights are compared and read this way, but are kept and shown as they were typed.
pub fn as_it_looks(text: Str) -> Text {
  claim if text.bytes.all(byte => byte is ' '..='~') { result == text }
  claim never panics
  claim terminates

  if text.bytes.all(byte => byte is ' '..='~') { return text }
  var plain = ""
  for letter in text.chars {
    // It never outgrows the text, so the proofs about weights know that it has room to return.
    invariant plain.size + _rest.size <= text.size

    if not unicode.is_default_ignorable(letter) { plain.push_char(plain_form(letter)) }
  }

  plain
}

pub fn looks_blank(text: Str) -> Bool { as_it_looks(text).is_blank() }
pub fn look_alike(a: Str, b: Str) -> Bool { as_it_looks(a).trim() == as_it_looks(b).trim() }

fn plain_form(letter: Char) -> Char {
  if letter.is_space() { return ' ' }
  if unicode.category(letter) == :dash_punctuation { return '-' }
  match letter {
    // Unicode counts the hyphen bullet, the swung dash and the minus signs apart from the dashes.
    '\u{2043}' | '\u{2053}' | '\u{2d7}' | '\u{207b}' | '\u{208b}' | '\u{2212}' => '-'
    '\u{2018}' | '\u{2019}' | '\u{201b}' | '\u{2bc}' => '\''
    else => letter
  }
}
