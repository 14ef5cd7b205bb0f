// Recognizes the words that say a parcel wasn't delivered. That's narrower than a hedge, which
// only makes a phrase doubtful: a denial's "not" has to be about the delivery itself.
import ./hedges
import ./parcel_words { parcel_word }
import ./passage { Passage }
import ./phrases { Mention }
import ./vocabulary { has_digit, is_adverb, is_auxiliary, is_contracted_denial, is_long_number }

// A "not" is seldom further than this from its verb.
const words_in_reach = 8

// What the clause so far is about.
pub type Topic = unknown | a_parcel | other_things

fn names_a_parcel(word: Str) -> Bool {
  if parcel_word(word) is some(noun) { return noun.in_denial and not noun.is_plural }
  word == "it" or is_long_number(word)
}

pub fn topic_at(passage: Passage, at: Int) -> Topic? {
  word = passage.word(at)
  if parcel_word(word) is some(noun) and noun.in_denial {
    return if noun.is_plural {
      topic_of_plural(passage, at)
    } else {
      topic_of_singular(passage, at)
    }
  }

  if word == "it" or is_long_number(word) { return topic_of_singular(passage, at) }
  if word is "email" | "emails" | "message" | "messages" { :other_things } else { none }
}

fn topic_of_singular(passage: Passage, at: Int) -> Topic {
  if passage.word(at - 1) == "any" { :other_things } else { :a_parcel }
}

fn topic_of_plural(passage: Passage, at: Int) -> Topic {
  is_particular = passage.word(at - 1) is "my" | "our" | "your" | "the" | "these" | "both"
    or passage.word(at + 1) is "were" | "weren" | "have" | "haven"
  if is_particular { :a_parcel } else { :other_things }
}

// Recognizes the end of "It shows as delivered, but it wasn't".
pub fn ends_in_denial(passage: Passage, last: Int) -> Bool {
  passage.word(last) is "not" | "t" and is_auxiliary(passage.word(last - 1))
}

pub fn is_denied_at(passage: Passage, verb: Int, topic: Topic) -> Bool {
  (word, next) = (passage.word(verb), passage.word(verb + 1))
  is_about_delivery = match word {
    "delivered" | "deliver" | "undelivered" | "undeliverable" => true
    "arrived" | "arrive" | "received" | "receive" =>
      topic == :a_parcel or names_a_parcel(next) or names_a_parcel(passage.word(verb + 2))
    else => false
  }

  if not is_about_delivery or next is "if" | "unless" { return false }

  // "Parcels not delivered in a week are refunded" is a policy, unlike "Parcels not delivered:".
  if topic == :other_things and passage.gap_before(verb + 1) == " " { return false }
  if word is "undelivered" | "undeliverable" { return true }
  if hedges.is_answered_no(passage, Mention { state: :delivered, first: verb, end: verb + 1 }) {
    return true
  }

  negation = negation_of(passage, verb) else return false
  match passage.word(if passage.word(negation) == "cannot" { negation } else { negation - 1 }) {
    "may" | "might" | "would" | "wouldn" | "should" | "shouldn" | "do" | "don" | "why" => false
    "will" | "won" | "can" | "cannot" => topic == :a_parcel
    else => true
  }
}

// Returns the "not" or the like that governs a verb, past any words that can stand between them.
fn negation_of(passage: Passage, verb: Int) -> Int? {
  for at in reverse max(verb - words_in_reach, 0)..verb {
    gap = passage.gap_before(at + 1)
    if gap == ", " and (at + 1 == verb or passage.word(at + 1) == "been") {
      return negation_before_aside(passage, at)
    }

    if gap is not " " | "'" | "-" { break }
    if is_negation(passage, at) { return at }
    if not can_follow_negation(passage.word(at)) { break }
  }

  none
}

// Finds it in "has not, sadly, been delivered", where `last` is the aside's last word.
fn negation_before_aside(passage: Passage, last: Int) -> Int? {
  for at in reverse max(last - words_in_reach, 0)..last {
    if passage.gap_before(at + 1) is " " | "'" { continue }
    if passage.gap_before(at + 1) == ", " and is_negation(passage, at) { return at }
    break
  }

  none
}

fn is_negation(passage: Passage, at: Int) -> Bool {
  (word, next) = (passage.word(at), passage.word(at + 1))
  match word {
    "not" | "never" | "cannot" | "nothing" | "none" | "neither" | "nor" | "un" | "non" => true
    "t" => passage.gap_before(at) == "'"
    "no" => names_a_parcel(next) and not has_digit(next)  // It's also short for "number".
    "yet" | "failed" | "unable" => next == "to"
    else => is_contracted_denial(word) or word is "didnt" | "couldnt"
  }
}

fn can_follow_negation(word: Str) -> Bool {
  is_adverb(word)
    or is_auxiliary(word)
    or is_long_number(word)
    or parcel_word(word)?.after_not == true
    or word.ends_with("ed")
    or word is "yet" | "ever" | "even" | "be" | "been" | "being" | "get" | "got" | "able" | "to"
    or word is "of" | "my" | "your" | "the" | "it" | "them" | "up" | "or"
}
