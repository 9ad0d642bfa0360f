// How what's typed is read: which texts look alike, which names and seals match, and which notes
// stand for a blank.
import unicode

// Pasted text has characters that look like the keyboard's, or like nothing at all. This is the
// text as a proofreader sees it, with plain spaces, hyphens and apostrophes. Names, seals and
// weights are compared and read this way, but are kept and shown as they were typed.
pub fn as_it_looks(text: Str) -> Text {
  claim if text.bytes.all(byte => byte is ' '..='~') { result == text }
  claim never panics
  claim terminates

  if text.bytes.all(byte => byte is ' '..='~') { return text }
  var plain = ""
  for letter in text.chars {
    // It never outgrows the text, so the proofs about weights know that it has room to return.
    invariant plain.size + _rest.size <= text.size

    if not unicode.is_default_ignorable(letter) { plain.push_char(plain_form(letter)) }
  }

  plain
}

pub fn looks_blank(text: Str) -> Bool { as_it_looks(text).is_blank() }
pub fn look_alike(a: Str, b: Str) -> Bool { look_key(a) == look_key(b) }
pub fn look_key(text: Str) -> Text { as_it_looks(text).trim() }

fn plain_form(letter: Char) -> Char {
  if letter.is_space() { return ' ' }
  if unicode.category(letter) == :dash_punctuation { return '-' }
  match letter {
    // Unicode counts the hyphen bullet, the swung dash and the minus signs apart from the dashes.
    '\u{2043}' | '\u{2053}' | '\u{2d7}' | '\u{207b}' | '\u{208b}' | '\u{2212}' => '-'
    '\u{2018}' | '\u{2019}' | '\u{201b}' | '\u{2bc}' => '\''
    else => letter
  }
}

// Names match if their words do, whatever their case and the spaces, periods and commas between
// them. Initials aren't matched with whole names or run into them, since that would be a guess.
pub fn name_key(name: Str) -> Text {
  folded(name).replace(".", " ").replace(",", " ").words().list().join(" ")
}

pub fn is_same_seal(a: Str, b: Str) -> Bool { seal_key(a) == seal_key(b) }

fn seal_key(seal: Str) -> Text {
  folded(seal).replace("-", "").replace("#", "").replace(" ", "")
}

fn folded(text: Str) -> Text { unicode.name_key(as_it_looks(text)) }

// What people write for a blank, in lower case and with the space left out of two words. These say
// that there was nothing to copy.
const notes_for_nothing = """
  unk unkn unknown notknown none nobody noname noseal nonumber leftblank empty missing unsigned
  notsigned nosignature unsealed notsealed unrecorded notrecorded nonerecorded norecord notgiven
  nonegiven notstated notlisted nonelisted notnoted notshown notprovided notspecified unspecified
  notavailable unavailable notapplicable unnamed notnamed unidentified
  """

// These say that there was something, which couldn't be read.
const words_for_unreadable: List<Text> = ["illegible", "unreadable", "redacted"]
const phrases_for_unreadable: List<Text> = ["notlegible", "notreadable"]

const notes: Set<Text> = Set.of(
  notes_for_nothing.words().list().map(word => Text(word))
    + words_for_unreadable
    + phrases_for_unreadable
)

// These could be part of a real name or seal, so they only stand for a blank by themselves.
const lone_notes: List<Text> = ["na", "nil", "noone", "blank", "tbd"]

// A dash stands for a blank, and so does anything with a question mark or a note such as
// "illegible" in it. So two of them never make a match. A note has to be whole words, or "Unkel"
// would be nobody.
pub fn is_filled_in(text: Str) -> Bool {
  claim if text.is_empty() { not result }

  if text.is_empty() or text.has('?') { return false }
  words = plain_words(text)
  for index, word in words {
    if notes.has(word) or index > 0 and notes.has(words[index - 1] + word) { return false }
  }

  whole = words.join("")
  not whole.is_empty() and not notes.has(whole) and not lone_notes.has(whole)
}

// Whether a text counts as blank, but shows that there was something to read. Since it's blank
// already, no real name or seal can be mistaken here, so a note counts even inside a longer word.
// Only a phrase is found however it's spaced, so "not-readable" counts and "un-readable" doesn't.
pub fn is_unreadable(text: Str) -> Bool {
  if text.is_empty() or is_filled_in(text) { return false }
  plain = folded(text)
  for letter in plain.chars {
    if letter == '?' or unicode.is_digit(letter) { return true }
  }

  run_together = plain_words(plain).join("")
  words_for_unreadable.any(word => plain.contains(word))
    or phrases_for_unreadable.any(phrase => run_together.contains(phrase))
}

// Each run of letters and digits, in lower case.
fn plain_words(text: Str) -> List<Text> {
  var plain = ""
  for letter in folded(text).chars {
    plain.push_char(
      if unicode.is_letter(letter) or unicode.is_digit(letter) { letter } else { ' ' }
    )
  }

  plain.words().list().map(word => Text(word))
}
