// Recognizes a promise or a policy that's worded like a fact, such as "Delivered to your door by
// Friday" or "Unclaimed parcels are returned to the sender".
import ./grammar { lead_word, starts_clause }
import ./passage { Passage }
import ./phrases { Mention }
import ./stamps
import ./vocabulary { asserts, has_digit, is_deadline }

// A subject or a place is seldom longer than this.
const words_in_reach = 8

// Only a journey's end is dropped, since "in transit for delivery by Friday" is a fact.
pub fn is_prospect(passage: Passage, mention: Mention) -> Bool {
  if not mention.state.is_final() or asserts(passage.word(mention.first)) { return false }
  match lead_word(passage, mention.first) {
    "are" if not names_its_parcels(passage, mention) => true
    "is" | "are" | "s" => comes_later(passage, mention, is_present_tense: true)
    lead => not asserts(lead) and comes_later(passage, mention, is_present_tense: false)
  }
}

fn names_its_parcels(passage: Passage, mention: Mention) -> Bool {
  for at in max(mention.first - words_in_reach, 0)..mention.first {
    word = passage.word(at)
    if passage.words[at].sentence == passage.words[mention.first].sentence
        and (word is "your" | "the" | "they" | "these" | "both" or has_digit(word)) {
      return true
    }
  }

  false
}

// Looks for a later time in the rest of the phrase's clause.
fn comes_later(passage: Passage, mention: Mention, is_present_tense: Bool) -> Bool {
  for at in mention.end..min(mention.end + words_in_reach, passage.words.size) {
    word = passage.word(at)
    if passage.words[at].sentence != passage.words[mention.first].sentence
        or starts_clause(passage, at)
        or word == "and" {
      break
    }

    if starts_later_time(passage, at) or (is_present_tense and word is "after" | "when") {
      return true
    }
  }

  false
}

fn starts_later_time(passage: Passage, at: Int) -> Bool {
  next = passage.word(at + 1)
  match passage.word(at) {
    "tomorrow" => true
    "by" => is_deadline(next)
    "next" => next is "day" | "week" | "month" | "working" | "business" or stamps.is_weekday(next)
    "in" | "within" => passage.word(at + 2) is "days" | "hours" | "business" | "working"
    else => false
  }
}
