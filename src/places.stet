// Recognizes a place in the middle of a report, which may part two things that belong together.
import ./passage { Passage }
import ./vocabulary { is_auxiliary }

// A place, with any time after it, is seldom more words than this.
pub const most_words = 14

// Says whether the words `from..end` are "in Austin", "at the front desk" or the like, and the same
// clause goes on at `end`.
pub fn is_place(passage: Passage, from: Int, end: Int) -> Bool {
  if passage.word(from) is not "in" | "at" or end - from > most_words { return false }
  for at in from..=end {
    word = passage.word(at)
    if passage.words.get(at)?.sentence != passage.words.get(from - 1)?.sentence
        or passage.gap_before(at).has(';')
        or is_auxiliary(word)
        or word.ends_with("ed")
        or word is "and" | "but" | "with" | "sent" | "according" | "thanks" | "due"
        or word is "transit" | "delivery" | "pickup" | "arriving" {
      return false
    }
  }

  true
}
