// Tells "have it delivered", which is a wish or a promise, from "have delivered it". In a wish, an
// object stands between the two words.
import ./grammar { lead_word }
import ./passage { Passage }
import ./phrases { Mention }
import ./vocabulary { asserts, is_adverb }

// Only a journey's end is dropped, since "we have it ready for pickup" is a fact.
pub fn without_wishes(passage: Passage, mentions: [Mention]) -> List<Mention> {
  var kept = List<Mention>(), wish: Wish? = none, from = 0
  for mention in mentions {
    if mention.state.is_final() and not is_asserted(passage, mention) {
      for at in from..mention.first {
        if wish != :to_have { wish = wish_at(passage, at) else wish }
        if wish is some(open) and open.ends_before(passage, at + 1) { wish = none }
      }

      from = mention.first
      if wish is not none { continue }
    }

    kept.push(mention)
  }

  kept
}

type Wish =
  | to_have  // "We aim to have it", or "Have it".
  | we_have  // This may as well be "We have news", so even a comma ends it.

fn wish_at(passage: Passage, at: Int) -> Wish? {
  word = passage.word(at)
  if word is "expect" | "promise" | "guarantee" { return :we_have }
  if word is not "have" | "has" | "had" | "having" { return none }
  if word is "have" | "having" and not is_subject(lead_word(passage, at)) { return :to_have }

  var next = at + 1
  while is_adverb(passage.word(next)) { next += 1 }
  if is_participle(passage.word(next)) { none } else { :we_have }
}

fn is_subject(word: Str) -> Bool {
  word is "i" | "we" | "you" | "they" or (word.ends_with("s") and word is not "us" | "always")
}

fn is_participle(word: Str) -> Bool { word.ends_with("ed") or word is "been" | "left" | "taken" }

fn Wish.ends_before(self, passage: Passage, at: Int) -> Bool {
  gap = passage.gap_before(at)
  passage.words[at].sentence != passage.words[at - 1].sentence
    or gap.has(';')
    or gap.has('|')
    or (passage.word(at) == "that" and passage.word(at - 1) is "confirmation" | "news")
    or (self == :we_have and (gap.has(',') or gap.has(':') or gap == " - "))
}

// A phrase such as "was returned" has a verb of its own.
fn is_asserted(passage: Passage, mention: Mention) -> Bool {
  asserts(lead_word(passage, mention.first)) or asserts(passage.word(mention.first))
}
