// A progress bar shows every step up to "Delivered", however far the parcel has come.
import ./hedges
import ./marking { Marked }
import ./phrases { Mention }

const fewest_steps = 3

// Returns the words `first..end` of each bar. Its steps needn't be facts, since the last may be
// "Delivered: not yet".
pub fn find_all(marked: Marked) -> List<(Int, Int)> {
  var bars = List<(Int, Int)>(), start = 0
  for at, step in marked.mentions {
    if at > 0 and marked.mentions[at - 1].end != step.first { start = at }
    if step.state != :delivered { continue }

    steps = marked.mentions[start..=at]
    if steps.size >= fewest_steps and not has_time_of_day(marked, step) {
      skips_first = steps.size > fewest_steps and ends_a_report(marked, steps[0])
      bars.push((steps[if skips_first { 1 } else { 0 }].first, step.end))
    }

    start = at + 1
  }

  bars
}

// A delivery with a time of day has happened, whatever stands before it.
fn has_time_of_day(marked: Marked, step: Mention) -> Bool {
  marked.marks_among(step.end, step.end + 2).first() is some(next)
    and next.meaning is :time(:at(time, not_before))
    and not_before == time
    and marked.passage.words[next.first].sentence == marked.passage.words[step.first].sentence
}

// Recognizes the status in "It is on its way." or a line "Delayed", which a bar may follow.
fn ends_a_report(marked: Marked, status: Mention) -> Bool {
  passage = marked.passage
  (status.state == :delayed or hedges.asserts(hedges.lead_word(passage, status.first)))
    and passage.words[status.end].sentence != passage.words[status.first].sentence
}
