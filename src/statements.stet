// Groups the numbers, statuses and times in a text by the sentence or row that they're in.
import ./enumerations
import ./event_times { Postmark, When }
import ./grammar { lead_word }
import ./lone_statuses
import ./marking { Mark, Marked, is_alone }
import ./passage { Passage }
import ./search_terms { SearchTerms }
import ./states { State }

pub data Status {
  state: State,
  when: When?,
  is_delivery_back: Bool = false,  // It's a return that the email may also call just "delivered".
  is_paired: Bool = false,         // Its time is on a line of its own, in a stacked history.
}

// A forecast doesn't date a status.
pub fn Status.is_dated(self) -> Bool { @when is some(:at(_, _)) }

pub data Statement {
  numbers: List<Text> = [],
  statuses: List<Status> = [],
  withheld: List<State> = [],  // Its sentence names these states, but not as facts.
  loose_time: When? = none,  // A time with no status beside it, as in a line "Date: 5 January".
  is_time_labeled: Bool = false,  // The loose time has a label such as that one.
  is_next_line: Bool = false,  // No other sentence stands between it and the previous statement.
  has_unread_above: Bool = false,  // Just before it is a sentence that wasn't understood.
  has_unread_below: Bool = false,
  ends_with_colon: Bool = false,
  opens_line: Bool = false,    // The previous statement is on another line.
  stands_alone: Bool = false,  // Its line has a status and no more than a heading would.
  is_sentence: Bool = false,   // It ends with a full stop.
}

pub fn Statement.has_number(self) -> Bool { not @numbers.is_empty() }
pub fn Statement.has_status(self) -> Bool { not @statuses.is_empty() }

pub fn read(text: Str, terms: SearchTerms, postmark: Postmark) -> List<Statement> {
  group(Marked(Passage(text), terms, postmark))
}

pub fn group(marked: Marked) -> List<Statement> {
  passage = marked.passage
  marks = marked.marks
  understood =
    marked.understood.union(Set.of(marks.map(mark => passage.words[mark.first].sentence)))
  var statements = List<Statement>(), start = 0
  for index in 1..=marks.size {
    if index == marks.size or not are_in_one_sentence(passage, marks[index - 1], marks[index]) {
      sentence = passage.words[marks[index - 1].end - 1].sentence
      ending = passage.gap_before(passage.words.partition_point(word => word.sentence <= sentence))
      (above, below) =
        (sentences_before(passage, marks, start), sentences_before(passage, marks, index))
      for part in split_by_parcel(passage, marks[start..index]) {
        statements.push(Statement {
          ..statement_of(passage, part),
          withheld: marked.withheld.get(passage.words[marks[start].first].sentence) else [],
          is_next_line: start > 0 and above.is_empty(),
          has_unread_above: above.any(other => not understood.has(other)),
          has_unread_below: below.any(other => not understood.has(other)),
          ends_with_colon: ending.has(':'),
          opens_line: start == 0 or marked.line_of(marks[start - 1]) < marked.line_of(marks[start]),
          stands_alone: not ending.has(':') and lone_statuses.stands_alone(passage, part),
          is_sentence: ending.has('.') or ending.has('!'),
        })
      }

      start = index
    }
  }

  statements
}

fn are_in_one_sentence(passage: Passage, previous: Mark, mark: Mark) -> Bool {
  passage.words[previous.end - 1].sentence == passage.words[mark.first].sentence
}

// Returns the sentences between the mark at `index` and the one before it, or an end of the text.
fn sentences_before(passage: Passage, marks: [Mark], index: Int) -> List<Size> {
  first = marks.get(index - 1).map(mark => mark.end) else 0
  end = marks.get(index).map(mark => mark.first) else passage.words.size
  (previous, next) = (passage.words.get(first - 1)?.sentence, passage.words.get(end)?.sentence)
  var sentences = passage.words[first..end].map(word => word.sentence)
  sentences.dedup()
  sentences.filter(sentence => previous != sentence and next != sentence)
}

// Splits "A was delivered and B is in transit" before B, and "delivered: A, delayed: B" before
// "delayed". Only the parcels of a list stay together.
pub fn split_by_parcel(passage: Passage, marks: [Mark]) -> List<[Mark]> {
  if marks.count(mark => mark.is_number()) < 2 { return [marks] }
  var parts = List<[Mark]>(), start = 0, numbers_lead: Bool? = none, last_number: Int? = none
  for index, mark in marks {
    if mark.meaning is :time(_) { continue }
    if last_number is some(last)
        and starts_part(passage, marks, last, index, numbers_lead == true) {
      cut = if opens_clause(passage, marks[index - 1]) { index - 1 } else { index }
      parts.push(marks[start..cut])
      (start, numbers_lead, last_number) = (cut, none, none)
    }

    if numbers_lead is none { numbers_lead = mark.is_number() }
    if mark.is_number() { last_number = index }
  }

  parts.push(marks[start..])
  parts
}

// Says whether the number or status at `index` is about another parcel than the number at `last`.
fn starts_part(passage: Passage, marks: [Mark], last: Int, index: Int, numbers_lead: Bool) -> Bool {
  (previous, mark) = (marks[last], marks[index])
  if not mark.is_number() {
    // In "and we delivered B", the parcel comes after its status.
    has_object = lead_word(passage, mark.first) is "we" | "have" | "ve"
      and marks.get(index + 1) is some(next)
      and next.is_number()
      and passage.gap_before(mark.end) == " "
      and passage.word(mark.end) != "and"
      and enumerations.is_link(passage, mark.end, next.first)
    return has_object or not numbers_lead
  }

  if marks[last..index].any(between => between.meaning is :status(_)) { return true }
  if previous.meaning == mark.meaning { return false }
  not enumerations.is_link(passage, previous.end, mark.first)
    or enumerations.has_own_verb(passage, mark.end, numbers_lead)
}

// Recognizes the time in "and on 5 January B was delivered".
fn opens_clause(passage: Passage, mark: Mark) -> Bool {
  mark.meaning is :time(_)
    and passage.word(mark.first - 1) is "on" | "at"
    and (passage.word(mark.first - 2) is "and" | "but"
      or passage.gap_before(mark.first - 1).has(';'))
}

fn is_labeled_as_event_time(passage: Passage, mark: Mark) -> Bool {
  sentence = passage.words[mark.first].sentence
  var at = mark.first
  while passage.words.get(at - 1)?.sentence == sentence {
    if not is_label_word(passage.word(at - 1)) { return false }
    at -= 1
  }

  at < mark.first
}

fn is_label_word(word: Str) -> Bool {
  word is "date" | "time" | "timestamp" | "when" | "event" | "scan" | "status" | "delivery"
    or word is "last" | "update" | "updated" | "local" | "and" | "on" | "at"
}

fn statement_of(passage: Passage, marks: [Mark]) -> Statement {
  var statement = Statement {}
  opening = marks.first_where(mark => not mark.is_number())
  times_lead = opening?.meaning is some(:time(_))
  var leading: When? = none
  for mark in marks {
    match mark.meaning {
      :number(number) => statement.numbers.push(number)
      :status(state) => {
        is_delivery_back = state == :returned and passage.word(mark.first) == "delivered"
        statement.statuses.push(Status { state, when: leading.take(), is_delivery_back })
      }
      :time(when) if times_lead => leading = when
      :time(when) => {
        edit status = statement.statuses[statement.statuses.size - 1]
        if status.when is none { status.when = when }
      }
    }
  }

  if statement.statuses.is_empty() and opening is some(mark) and mark.meaning is :time(when) {
    statement.is_time_labeled = is_labeled_as_event_time(passage, mark)
    if statement.is_time_labeled or is_alone(passage, mark) { statement.loose_time = when }
  }

  statement
}

pub fn parcels_in(text: [Statement]) -> List<Text> {
  claim every statement in text {
    every number in statement.numbers { result.has(number) }
  }

  claim every parcel in result {
    any statement in text { statement.numbers.has(parcel) }
  }

  claim every later in 0..result.size {
    every earlier in 0..later { result[earlier] != result[later] }
  }

  Set.of(text.flat_map(statement => statement.numbers)).keys()
}
