// A progress bar shows every step up to "Delivered", however far the parcel has come.
import ./grammar { lead_word }
import ./marking { Marked }
import ./phrases { Mention }
import ./vocabulary { asserts }

const fewest_steps = 3

// Returns the words `first..end` of each bar. Its steps needn't be facts, since the last may be
// "Delivered: not yet".
pub fn find_all(marked: Marked) -> List<(Int, Int)> {
  var bars = List<(Int, Int)>(), start = 0
  for at, step in marked.mentions {
    if at > 0 and marked.mentions[at - 1].end != step.first { start = at }
    if step.state != :delivered { continue }

    steps = marked.mentions[start..=at]
    if steps.size >= fewest_steps and not has_time_of_day(marked, step) {
      bars.push((steps[if opens_with_report(marked, steps) { 1 } else { 0 }].first, step.end))
    }

    start = at + 1
  }

  bars
}

// A delivery with a time of day has happened, whatever stands before it.
fn has_time_of_day(marked: Marked, step: Mention) -> Bool {
  marked.marks_among(step.end, step.end + 2).first() is some(next)
    and next.meaning is :time(:at(time, not_before))
    and not_before == time
    and marked.passage.words[next.first].sentence == marked.passage.words[step.first].sentence
}

// Says whether the first of these only stands above the bar, as a history's last row does, or "It
// is on its way." or a line "Delayed".
fn opens_with_report(marked: Marked, steps: [Mention]) -> Bool {
  (words, top, next) = (marked.passage.words[..], steps[0], steps[1])
  sentence = words[top.first].sentence
  if words[next.first].sentence == sentence { return false }

  // A time above may be the email's own, unless the steps then start again. A slogan may stand
  // between them.
  above = marked.marks_among(0, top.first)
  if above.last_where(mark => mark.meaning is not :status(:delivered)) is some(previous)
      and previous.meaning is :time(_)
      and (words[previous.end - 1].sentence == sentence or Int(next.state) <= Int(top.state)) {
    return true
  }

  steps.size > fewest_steps
    and (top.state == :delayed or asserts(lead_word(marked.passage, top.first)))
}
