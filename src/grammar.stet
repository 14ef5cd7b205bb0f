// How a word of a passage stands to those before it.
import ./passage { Passage }
import ./vocabulary { is_adverb }

const clause_breaks = ascii_set(",;|")

pub fn starts_clause(passage: Passage, at: Int) -> Bool {
  passage.gap_before(at).find_in(clause_breaks) is not none or passage.word(at) == "but"
}

// What may stand between a word and the one that leads up to it.
pub type Reach =
  | tight  // Only adverbs, as in "was safely delivered".
  | loose  // Also punctuation, a line break or "yesterday", as in "was due yesterday to have".

// Returns where the word is that leads up to the one at `first`.
pub fn lead_of(passage: Passage, first: Int, reach: Reach) -> Int? {
  for at in reverse 0..first {
    if reach == :tight and passage.gap_before(at + 1) is not " " | "'" { break }
    word = passage.word(at)
    if not (is_adverb(word) or (reach == :loose and word == "yesterday")) { return at }
  }

  none
}

// Returns the word that leads up to a phrase, or "" if punctuation does.
pub fn lead_word(passage: Passage, first: Int) -> Str {
  passage.word(lead_of(passage, first, :tight) else return "")
}
