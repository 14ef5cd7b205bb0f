// Recognizes what should have happened and didn't, as in "It was meant to have been delivered".
import ./grammar { lead_of, starts_clause }
import ./passage { Passage }
import ./phrases { Mention }
import ./vocabulary { is_auxiliary }

// Recognizes the "have" of "should have", "ought to have" or the like.
fn is_unmet(passage: Passage, at: Int) -> Bool {
  if passage.word(at) is not "have" | "ve" { return false }
  lead = lead_of(passage, at, :loose) else return false
  if passage.word(lead) != "to" { return passage.word(lead) == "should" }
  word = passage.word(lead_of(passage, lead, :loose) else return false)
  word is "supposed" | "due" | "meant" | "ought" | "yet" | "was" | "were" | "going" | "set"
    or word is "planned" | "intended" | "promised" | "guaranteed" | "expected" | "scheduled"
}

// A phrase is seldom further than this from its "have", or from its time.
const words_in_reach = 8

// Says whether such a "have" is the nearest verb before the phrase that begins at `first`.
pub fn is_missed(passage: Passage, first: Int) -> Bool {
  for at in reverse max(first - words_in_reach, 0)..=first {
    word = passage.word(at)
    if at < first and is_unmet(passage, at) { return true }
    if is_auxiliary(word) or word == "we" or starts_clause(passage, at) { break }
    if passage.words.get(at - 1)?.sentence != passage.words[first].sentence { break }
  }

  false
}

// Says whether the time that begins at `time` is when something should have happened. `mentions`
// are all the passage's, in order.
pub fn is_missed_time(passage: Passage, mentions: [Mention], time: Int) -> Bool {
  mention =
    mentions.get(mentions.partition_point(other => other.first < time) - 1) else return false
  if time - mention.end > words_in_reach
      or passage.words[time].sentence != passage.words[mention.first].sentence {
    return false
  }

  for at in mention.end..=time {
    if starts_clause(passage, at) { return false }
  }

  is_missed(passage, mention.first)
}
