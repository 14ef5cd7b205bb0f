// Marks the words of a text that give a tracking number, a status or the time of an event.
import ./event_times { Found, Postmark, When }
import ./hedges
import ./misses
import ./number_groups
import ./passage { Passage }
import ./phrases { Mention }
import ./prospects
import ./recipients
import ./search_terms { SearchTerms }
import ./states { State }
import ./tracking

pub type Meaning = number(Text) | status(State) | time(When)

// The words `first..end` have this meaning.
pub data Mark { meaning: Meaning, first: Int, end: Int }

pub fn Mark.is_number(self) -> Bool { @meaning is :number(_) }
pub fn Mark.is_status(self) -> Bool { @meaning is :status(_) }

pub fn Mark.number(self) -> Text? {
  if @meaning is :number(number) { number } else { none }
}

pub data Marked {
  passage: Passage,
  marks: List<Mark>,
  mentions: List<Mention>,          // Every phrase, whether or not it's a fact.
  withheld: Map<Int, List<State>>,  // The states that each sentence names, but not as facts.
  // These sentences, such as policies, leave no mark but aren't unknown rows.
  understood: Set<Size>,
  depot_deliveries: List<Int>,  // The last word of each delivery to a place of the carrier's.
}

pub fn Marked.new(take written: Passage, terms: SearchTerms, postmark: Postmark) -> Marked {
  passage = number_groups.joined(written, terms.own_numbers, postmark)
  times = event_times.find_all(passage, postmark)
  mentions = terms.phrasebook.find_all(passage)
    .map(found => recipients.with_recipient(passage, found, times, terms.phrasebook))
  var facts = List<Mention>(), depot_deliveries = List<Int>()
  for fact in hedges.facts_among(passage, mentions) {
    if not recipients.stays_with_carrier(passage, fact, times) {
      facts.push(fact)
    } else if fact.state == :delivered {
      depot_deliveries.push(fact.end - 1)
    }
  }

  real_times = times.filter(time => not misses.is_missed_time(passage, mentions, time.first))
  marks = marks_in(passage, tracking.find_all(passage, terms.own_numbers), facts, real_times)
  withheld = withheld_by_sentence(passage, mentions, facts)
  policies = mentions.filter(mention => prospects.is_prospect(passage, mention))
  understood = Set.of(policies.map(mention => passage.words[mention.first].sentence))
  Marked { passage, marks, mentions, withheld, understood, depot_deliveries }
}

pub fn Marked.line_of(self, mark: Mark) -> Size { @passage.words[mark.first].line }

// Returns the marks that begin in the words `first..end`.
pub fn Marked.marks_among(self, first: Int, end: Int) -> [Mark] {
  from = @marks.partition_point(mark => mark.first < first)
  @marks[from..@marks.partition_point(mark => mark.first < end)]
}

fn withheld_by_sentence(
  passage: Passage,
  mentions: [Mention],
  facts: [Mention],
) -> Map<Int, List<State>> {
  kept = Set.of(facts.map(fact => fact.first))
  var withheld = Map<Int, List<State>>()
  for mention in mentions {
    if kept.has(mention.first) { continue }
    withheld.get_or_insert(passage.words[mention.first].sentence, []).push_unique(mention.state)
  }

  withheld
}

fn marks_in(
  passage: Passage,
  numbers: [tracking.Found],
  facts: [Mention],
  times: [Found],
) -> List<Mark> {
  var all = List<Mark>()
  for found in numbers {
    all.push(Mark { meaning: :number(found.number), first: found.first, end: found.end })
  }

  for fact in facts {
    all.push(Mark { meaning: :status(fact.state), first: fact.first, end: fact.end })
  }

  for found in times {
    all.push(Mark { meaning: :time(found.when), first: found.first, end: found.end })
  }

  all.sort_by(mark => mark.first)
  var marks = List<Mark>(), previous_end = 0, since: Int? = none
  for mark in all {
    if mark.first < previous_end { continue }
    is_left_out = mark.meaning is :time(_)
      and (is_another_time(passage, mark, previous_end) or starts_wait(passage, mark, since))
    if not is_left_out { marks.push(mark) }
    if not mark.is_number() { since = since_of(passage, mark) }
    previous_end = mark.end
  }

  marks
}

// Returns the last word of "in transit since", whether or not the phrase takes that word in.
fn since_of(passage: Passage, mark: Mark) -> Int? {
  [mark.end - 1, mark.end].first_where(
    at => passage.word(at) == "since" and passage.word(at - 1) == "transit"
  )
}

// The first time after that "since" is when the wait began, however far on in the sentence it is.
fn starts_wait(passage: Passage, time: Mark, since: Int?) -> Bool {
  at = since else return false
  passage.words[at].sentence == passage.words[time.first].sentence
    or (time.first == at + 1 and is_alone(passage, time))
}

const words_that_introduce_a_time = 4

// Recognizes the time of something other than the event, such as the order or the expected arrival.
fn is_another_time(passage: Passage, mark: Mark, previous_end: Int) -> Bool {
  if passage.word(mark.first - 1) is "by" | "of" | "from" | "for" { return true }
  if passage.word(mark.first - 1) == "date" and passage.word(mark.first - 2) == "order" {
    return true
  }

  // A time that's alone on its line has its label on the line above.
  sentence = passage.words[mark.first].sentence - if is_alone(passage, mark) { 1 } else { 0 }
  for at in max(mark.first - words_that_introduce_a_time, previous_end)..mark.first {
    if passage.words[at].sentence >= sentence and introduces_another_time(passage.word(at)) {
      return true
    }
  }

  false
}

fn introduces_another_time(word: Str) -> Bool {
  word is "ordered" | "placed" | "purchased" | "ship" | "shipped" | "posted"
    or word is "expected" | "estimated" | "estimate" | "scheduled" | "due" | "eta"
    or word is "arrive" | "arrives" | "arriving" | "will" | "until" | "before" | "since"
}

pub fn is_alone(passage: Passage, mark: Mark) -> Bool {
  passage.words.get(mark.first - 1)?.sentence != passage.words[mark.first].sentence
    and passage.words.get(mark.end)?.sentence != passage.words[mark.end - 1].sentence
}
