// A retraction is where a body takes a delivery back. This finds them, and works out which parcels
// they're about. disputes.stet weighs them against the subject.
import ./denials { Topic }
import ./enumerations
import ./grammar { starts_clause }
import ./marking { Mark, Marked }
import ./misses
import ./passage { Passage }
import ./statements

pub type Kind =
  | denial     // It wasn't delivered.
  | shortfall  // It should have been delivered, or it was only delivered to a depot.

pub data Retraction { kind: Kind, last_word: Int }

// Returns them in order.
pub fn find_all(marked: Marked) -> List<Retraction> {
  passage = marked.passage
  var found = marked.depot_deliveries.map(last_word => Retraction { kind: :shortfall, last_word })
  var start = 0
  for sentence in passage.words.chunks_by(word => word.sentence) {
    end = start + sentence.size
    if has_verb(passage.text[sentence[0].start..sentence[sentence.size - 1].end]) {
      add_sentence(edit found, passage, start, end_of_statement(passage, start, end))
    }

    start = end
  }

  found.sort_by(retraction => retraction.last_word)
  found
}

// Most sentences have none of the verbs, and needn't be read word by word.
fn has_verb(sentence: Str) -> Bool {
  sentence.contains("deliver") or sentence.contains("arrive") or sentence.contains("receive")
}

// A question states nothing, except for what comes first in "It never came, so where is it?"
fn end_of_statement(passage: Passage, start: Int, end: Int) -> Int {
  if not passage.gap_before(end).has('?') { return end }
  for at in start + 1..end {
    if passage.gap_before(at) != " "
        and passage.word(at) is "so" | "where" | "what" | "why" | "can" | "could" | "please" {
      return at
    }
  }

  start
}

fn add_sentence(edit found: List<Retraction>, passage: Passage, start: Int, end: Int) {
  var topic = Topic.unknown, has_said_delivered = false
  var is_supposed = false, is_after_when = false
  for at in start..end {
    word = passage.word(at)
    opens_clause = at == start or starts_clause(passage, at)
    if opens_clause { is_after_when = false }
    if word == "but" { is_supposed = false }
    if word is "when" | "whenever" { is_after_when = true }
    if starts_supposition(passage, at) or (opens_clause and word == "should") { is_supposed = true }
    topic = denials.topic_at(passage, at) else topic
    if is_supposed or is_after_when or passage.words[at].is_in_link { continue }

    is_cut_short = has_said_delivered and at + 1 == end and denials.ends_in_denial(passage, at)
    if is_cut_short or denials.is_denied_at(passage, at, topic) {
      found.push(Retraction { kind: :denial, last_word: at })
    }

    if word == "delivered" {
      has_said_delivered = true
      if misses.is_missed(passage, at) {
        found.push(Retraction { kind: :shortfall, last_word: at })
      }
    }
  }
}

// A supposition lasts until a "but".
fn starts_supposition(passage: Passage, at: Int) -> Bool {
  match passage.word(at) {
    "if" | "unless" | "whether" => true
    "in" => passage.word(at + 1) == "case"
    "event" => passage.word(at - 1) == "the"
    else => false
  }
}

// The parcels that a body's retractions are about.
pub data Retracted { by_denial: Scope = Scope {}, by_shortfall: Scope = Scope {} }

// The parcels that some sentences are about.
pub data Scope {
  numbers: Set<Text> = Set(),
  has_unnamed: Bool = false,  // One of them has no number, so it may be about any parcel.
}

pub fn Retracted.new(marked: Marked, found: [Retraction]) -> Retracted {
  Retracted {
    by_denial: scope_of(marked, found.filter(retraction => retraction.kind == :denial)),
    by_shortfall: scope_of(marked, found.filter(retraction => retraction.kind == :shortfall)),
  }
}

pub fn Retracted.add(edit self, more: Retracted) {
  @by_denial.add(more.by_denial)
  @by_shortfall.add(more.by_shortfall)
}

pub fn Scope.covers(self, parcel: Str) -> Bool { @has_unnamed or @numbers.has(parcel) }

fn Scope.add(edit self, more: Scope) {
  @numbers.add_all(more.numbers)
  if more.has_unnamed { @has_unnamed = true }
}

fn scope_of(marked: Marked, found: [Retraction]) -> Scope {
  var scope = Scope {}
  if found.is_empty() { return scope }

  passage = marked.passage
  numbers = marked.marks.filter(mark => mark.is_number())
  var first_words = Set<Int>()
  for retraction in found {
    if number_meant(passage, numbers, retraction.last_word) is some(first) {
      first_words.add(first)
    } else {
      scope.has_unnamed = true
    }
  }

  // The parcels of a list share a retraction.
  for sentence in marked.marks.chunks_by(mark => passage.words[mark.first].sentence) {
    for part in statements.split_by_parcel(passage, sentence) {
      if part.any(mark => first_words.has(mark.first)) {
        scope.numbers.extend(part.filter_map(mark => mark.number()))
      }
    }
  }

  scope
}

// Returns the first word of the number that a retraction is about, if its sentence has one.
fn number_meant(passage: Passage, numbers: [Mark], last_word: Int) -> Int? {
  next = numbers.partition_point(number => number.first < last_word)
  near = numbers[max(next - 1, 0)..min(next + 1, numbers.size)].filter(
    number => passage.words[number.first].sentence == passage.words[last_word].sentence
  )

  // In "we didn't deliver B" or "not delivered: B", the parcel comes after its retraction.
  has_object = near.last() is some(after)
    and after.first > last_word
    and passage.gap_before(last_word + 1) is " " | ": "
    and passage.word(last_word + 1) != "and"
    and enumerations.is_link(passage, last_word + 1, after.first)
  if has_object { near.last()?.first } else { near.first()?.first }
}
