// Finds where a text states that a parcel wasn't delivered. That's narrower than a hedge, which
// only makes a phrase doubtful: a denial's "not" has to be about the delivery itself.
import ./hedges
import ./misses
import ./passage { Passage, is_contracted_denial }
import ./phrases { Mention }

// A "not" is seldom further than this from its verb.
const words_in_reach = 8

// What the clause so far is about.
type Topic = unknown | a_parcel | other_things

// Each has the last words of its kind, in order.
pub data Denials {
  plain: List<Int> = [],
  missed: List<Int> = [],  // These only say that it should have been delivered.
}

pub fn find_all(passage: Passage) -> Denials {
  var found = Denials {}, start = 0
  for sentence in passage.words.chunks_by(word => word.sentence) {
    end = start + sentence.size
    if has_verb(passage.text[sentence[0].start..sentence[sentence.size - 1].end]) {
      found.add_sentence(passage, start, end_of_statement(passage, start, end))
    }

    start = end
  }

  found
}

// Most sentences have none of the verbs, and needn't be read word by word.
fn has_verb(sentence: Str) -> Bool {
  sentence.contains("deliver") or sentence.contains("arrive") or sentence.contains("receive")
}

// A question states nothing, except for what comes first in "It never came, so where is it?"
fn end_of_statement(passage: Passage, start: Int, end: Int) -> Int {
  if not passage.gap_before(end).has('?') { return end }
  for at in start + 1..end {
    if passage.gap_before(at) != " "
        and passage.word(at) is "so" | "where" | "what" | "why" | "can" | "could" | "please" {
      return at
    }
  }

  start
}

fn Denials.add_sentence(edit self, passage: Passage, start: Int, end: Int) {
  var topic = Topic.unknown, has_said_delivered = false
  var is_supposed = false, is_after_when = false
  for at in start..end {
    word = passage.word(at)
    opens_clause = at == start or hedges.starts_clause(passage, at)
    if opens_clause { is_after_when = false }
    if word == "but" { is_supposed = false }
    if word is "when" | "whenever" { is_after_when = true }
    if starts_supposition(passage, at) or (opens_clause and word == "should") { is_supposed = true }
    topic = topic_at(passage, at) else topic
    if is_supposed or is_after_when or passage.words[at].is_in_link { continue }

    is_cut_short = has_said_delivered and at + 1 == end and ends_in_denial(passage, at)
    if is_cut_short or is_denied_at(passage, at, topic) { @plain.push(at) }
    if word == "delivered" {
      has_said_delivered = true
      if misses.is_missed(passage, at) { @missed.push(at) }
    }
  }
}

// A supposition lasts until a "but".
fn starts_supposition(passage: Passage, at: Int) -> Bool {
  match passage.word(at) {
    "if" | "unless" | "whether" => true
    "in" => passage.word(at + 1) == "case"
    "event" => passage.word(at - 1) == "the"
    else => false
  }
}

fn names_a_parcel(word: Str) -> Bool {
  word is "it" | "parcel" | "package" | "item" | "order" | "shipment" or hedges.is_long_number(word)
}

fn topic_at(passage: Passage, at: Int) -> Topic? {
  (before, word) = (passage.word(at - 1), passage.word(at))
  if names_a_parcel(word) {
    return if before == "any" { :other_things } else { :a_parcel }
  }

  if word is "parcels" | "packages" | "items" | "orders" | "shipments" {
    is_particular = before is "my" | "our" | "your" | "the" | "these" | "both"
      or passage.word(at + 1) is "were" | "weren" | "have" | "haven"
    return if is_particular { :a_parcel } else { :other_things }
  }

  if word is "email" | "emails" | "message" | "messages" { :other_things } else { none }
}

// Recognizes the end of "It shows as delivered, but it wasn't".
fn ends_in_denial(passage: Passage, last: Int) -> Bool {
  passage.word(last) is "not" | "t" and hedges.is_auxiliary(passage.word(last - 1))
}

fn is_denied_at(passage: Passage, verb: Int, topic: Topic) -> Bool {
  (word, next) = (passage.word(verb), passage.word(verb + 1))
  is_about_delivery = match word {
    "delivered" | "deliver" | "undelivered" | "undeliverable" => true
    "arrived" | "arrive" | "received" | "receive" =>
      topic == :a_parcel or names_a_parcel(next) or names_a_parcel(passage.word(verb + 2))
    else => false
  }

  if not is_about_delivery or next is "if" | "unless" { return false }

  // "Parcels not delivered in a week are refunded" is a policy, unlike "Parcels not delivered:".
  if topic == :other_things and passage.gap_before(verb + 1) == " " { return false }
  if word is "undelivered" | "undeliverable" { return true }
  if hedges.is_answered_no(passage, Mention { state: :delivered, first: verb, end: verb + 1 }) {
    return true
  }

  negation = negation_of(passage, verb) else return false
  match passage.word(if passage.word(negation) == "cannot" { negation } else { negation - 1 }) {
    "may" | "might" | "would" | "wouldn" | "should" | "shouldn" | "do" | "don" | "why" => false
    "will" | "won" | "can" | "cannot" => topic == :a_parcel
    else => true
  }
}

// Returns the "not" or the like that governs a verb, past any words that can stand between them.
fn negation_of(passage: Passage, verb: Int) -> Int? {
  for at in reverse max(verb - words_in_reach, 0)..verb {
    gap = passage.gap_before(at + 1)
    if gap == ", " and (at + 1 == verb or passage.word(at + 1) == "been") {
      return negation_before_aside(passage, at)
    }

    if gap is not " " | "'" | "-" { break }
    if is_negation(passage, at) { return at }
    if not can_follow_negation(passage.word(at)) { break }
  }

  none
}

// Finds it in "has not, sadly, been delivered", where `last` is the aside's last word.
fn negation_before_aside(passage: Passage, last: Int) -> Int? {
  for at in reverse max(last - words_in_reach, 0)..last {
    if passage.gap_before(at + 1) is " " | "'" { continue }
    if passage.gap_before(at + 1) == ", " and is_negation(passage, at) { return at }
    break
  }

  none
}

fn is_negation(passage: Passage, at: Int) -> Bool {
  (word, next) = (passage.word(at), passage.word(at + 1))
  match word {
    "not" | "never" | "cannot" | "nothing" | "none" | "neither" | "nor" | "un" | "non" => true
    "t" => passage.gap_before(at) == "'"
    "no" => names_a_parcel(next) and not hedges.has_digit(next)  // It's also short for "number".
    "yet" | "failed" | "unable" => next == "to"
    else => is_contracted_denial(word) or word is "didnt" | "couldnt"
  }
}

fn can_follow_negation(word: Str) -> Bool {
  hedges.is_adverb(word)
    or hedges.is_auxiliary(word)
    or names_a_parcel(word)
    or word.ends_with("ed")
    or word is "yet" | "ever" | "even" | "be" | "been" | "being" | "get" | "got" | "able" | "to"
    or word is "of" | "my" | "your" | "the" | "them" | "parcels" | "packages" | "up" | "or"
}
