// The kinds of text that the protocol carries. Each is checked where it comes in, so none
// can break a line apart or pass for another field when it's sent on.

pub const max_speech_size = 2_000

// The name of a language, a question, an answer or a quota.
pub type Name = Text where is_name(it), "must be 1 to 32 of a-z, 0-9, '-', '+' and '_'"

// Something for a person to read.
pub type Speech = Text where is_speech(it), "must be 1 to 2000 bytes, with no control characters"

// An interviewer's record of how far an interview has got. It's short, because it's saved.
pub type Note = Text where is_speech(it) and it.size <= 200

fn is_name(text: Str) -> Bool {
  1 <= text.size <= 32 and text.bytes.all(c => c is 'a'..='z' | '0'..='9' | '-' | '+' | '_')
}

fn is_speech(text: Str) -> Bool {
  1 <= text.size <= max_speech_size and not text.chars.any(c => c.is_unsafe_to_print())
}

// A token's name can be any text. This keeps it from passing for several fields of a line.
pub fn as_one_word(text: Str) -> Text {
  var word = ""
  for c in text.chars {
    word.push_char(if c.is_space() or c.is_unsafe_to_print() { '_' } else { c })
  }

  word
}

expect as_one_word("Ivy  Ŋom\t\u{a0}\u{1b}=2") == "Ivy__Ŋom___=2"
