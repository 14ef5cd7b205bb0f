// Tells a phrase that reports a fact from one that's denied, promised, supposed or asked about.
// When in doubt it drops the phrase, since an email that's left with no status is listed for the
// owner, while a false "delivered" would hide the parcel for good.
import ./grammar { starts_clause }
import ./misses
import ./passage { Passage }
import ./phrases { Mention }
import ./prospects
import ./vocabulary { has_digit, is_auxiliary, is_contracted_denial, is_deadline, is_long_number }
import ./wishes

pub fn facts_among(passage: Passage, mentions: [Mention]) -> List<Mention> {
  var facts = List<Mention>()
  for sentence in mentions.chunks_by(mention => passage.words[mention.first].sentence) {
    number = passage.words[sentence[0].first].sentence
    start = passage.words.partition_point(word => word.sentence < number)
    end = passage.words.partition_point(word => word.sentence <= number)
    if passage.gap_before(end).has('?') { continue }
    facts.append(facts_in_sentence(passage, sentence, start, end))
  }

  wishes.without_wishes(passage, facts)
}

fn facts_in_sentence(passage: Passage, mentions: [Mention], start: Int, end: Int) -> List<Mention> {
  var facts = List<Mention>(), clause = Clause {}, from = start
  for index, mention in mentions {
    // Only the words between phrases are read, since a phrase may have a "not" of its own.
    for at in from..mention.first {
      if starts_condition(passage.word(at)) { return facts }
      if is_hedge(passage, at) { clause.is_hedged = true }
      clause.reach(passage, at + 1, is_phrase: at + 1 == mention.first)
    }

    limit = mentions.get(index + 1)?.first else end
    if not (clause.is_hedged
        or misses.is_missed(passage, mention.first)
        or is_taken_back(passage, mention.end, limit)
        or prospects.is_prospect(passage, mention)
        or is_answered_no(passage, mention)) {
      facts.push(mention)
    }

    clause.reach(passage, mention.end, is_phrase: false)
    from = mention.end
  }

  facts
}

data Clause {
  is_hedged: Bool = false,
  interrupts: Interrupted? = none,  // What stood before its comma, in case it's only an aside.
}

type Interrupted =
  | denial  // "It has not, sadly, been delivered".
  | hedge   // "We hope that your parcel, sent on Monday, was delivered".

// Moves on to the word `at`, which may begin a new clause or go back to the one before an aside.
fn Clause.reach(edit self, passage: Passage, at: Int, is_phrase: Bool) {
  if not starts_clause(passage, at) { return }
  if not passage.gap_before(at).has(',') {
    self = Clause {}
    return
  }

  (before, word) = (passage.word(at - 1), passage.word(at))
  if is_long_number(before) and is_long_number(word) { return }
  lacks_subject = is_auxiliary(word) or (is_phrase and has_digit(before))
  self = Clause {
    is_hedged: @interrupts == :denial or (@interrupts == :hedge and lacks_subject),
    interrupts: if before is "not" | "never" | "t" {
      :denial
    } else if @is_hedged {
      :hedge
    } else {
      none
    },
  }
}

// A condition covers the rest of its sentence.
fn starts_condition(word: Str) -> Bool {
  word is "if" | "unless" | "once" | "when" | "whenever" | "whether" | "until" | "should"
}

// A hedge covers the rest of its clause.
fn is_hedge(passage: Passage, at: Int) -> Bool {
  next = passage.word(at + 1)
  match passage.word(at) {
    "not" | "never" | "cannot" | "nothing" | "none" | "non" | "neither" | "nor" => true
    "or" => next == "delivered"  // A list's commas would end the denial that it follows.
    "un" | "mis" => next == "delivered"
    "far" => next == "from" and passage.word(at + 2) == "delivered"
    "but" => passage.word(at - 1) == "anything"
    "t" | "ll" => passage.gap_before(at) == "'"
    "will" | "would" | "could" | "might" | "be" | "being" | "get" | "gets" | "getting" => true
    "expected" | "estimated" | "scheduled" | "soon" | "almost" | "nearly" | "before" => true
    "fail" | "failed" | "unable" | "want" | "need" | "hope" => true
    "aim" | "plan" | "intend" | "expect" | "promise" =>
      next == "to" and passage.word(at + 2) == "have"
    "may" => next == "have"  // It's also a month.
    "after" => next is "it" | "your" | "the"
    "no" => not has_digit(next)  // It's also short for "number".
    else => is_contracted_denial(passage.word(at))
  }
}

// Looks at what follows a phrase, as in "delivered by Friday" or "returned if it isn't collected".
fn is_taken_back(passage: Passage, from: Int, limit: Int) -> Bool {
  if from >= limit { return false }
  (word, next) = (passage.word(from), passage.word(from + 1))
  if word is "tomorrow" | "within" | "soon" | "shortly" | "between" { return true }
  if word == "by" and is_deadline(next) { return true }
  if word == "in" and passage.word(from + 2) is "days" | "hours" | "business" | "working" {
    return true
  }

  if word == "no" and passage.gap_before(from).has(':') and from + 1 == limit { return true }
  for at in from..limit {
    if starts_clause(passage, at) { break }
    if passage.word(at) is "if" | "unless" | "once" { return true }
  }

  false
}

// Reads a form's answer, as in "Delivered: not yet", which may be on the line below. It's only for
// a journey's end, since "Label created | Pending" is a fact.
pub fn is_answered_no(passage: Passage, mention: Mention) -> Bool {
  if not mention.state.is_final() { return false }
  answer = passage.words.get(mention.end) else return false
  gap = passage.gap_before(mention.end)
  if answer.sentence != passage.words[mention.first].sentence
      and not (gap.has(':') or gap.has('|')) {
    return false
  }

  size = passage.words.partition_point(word => word.sentence <= answer.sentence) - mention.end
  next = passage.word(mention.end + 1)
  match passage.word(mention.end) {
    "no" | "pending" | "false" => size == 1
    "n" => size == 1 or (next == "a" and size == 2)
    // The next line may have been joined to this one, so it needn't end here.
    "not" => next == "yet" and passage.word(mention.end + 2) is not "picked" | "collected"
    else => false
  }
}
