// What kind of word a word is, judged by itself. Words are in lower case, as a passage has them.
import time

pub fn has_digit(word: Str) -> Bool { word.bytes.any(byte => byte.is_digit()) }

pub fn is_long_number(word: Str) -> Bool { word.size >= 8 and has_digit(word) }

// Recognizes a word that makes a statement of the phrase that it leads up to.
pub fn asserts(word: Str) -> Bool {
  word is "was" | "were" | "is" | "s" | "been" | "has" | "have" | "ve" | "we" | "as"
}

pub fn is_auxiliary(word: Str) -> Bool {
  word is "is" | "are" | "was" | "were" | "has" | "have" | "had" | "will" | "could" | "should"
    or word is "isn" | "wasn" | "hasn" | "couldn" | "won"
    or is_contracted_denial(word)
}

pub fn is_contracted_denial(word: Str) -> Bool {
  word.ends_with("n't") or word is "wasnt" | "werent" | "isnt" | "hasnt" | "havent"
}

pub fn is_adverb(word: Str) -> Bool {
  word is "now" | "just" | "already" | "also" | "today" or word.ends_with("ly")
}

pub fn is_deadline(word: Str) -> Bool {
  word.get(0) is some('0'..='9')
    or word.ends_with("day")
    or word is "tomorrow" | "tonight" | "noon" | "end"
    or time.month_names.any(month => month.lower_ascii() == word)
}
