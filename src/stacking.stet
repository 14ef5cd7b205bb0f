// In a stacked history, each time is on a line of its own. This works out whether those are above
// their statuses or below, from what stands before the first time and after the last.
import ./statements { Statement }

pub type Step = Int where it == -1 or it == 1

// The entries `first_row..end` may be rows. Any others are remarks about them.
pub data Layout { step_to_time: Step, first_row: Int, end: Int }

type End =
  | row
  | remark  // A sentence that repeats a row, as a heading does. It may also be a row itself.
  | unread  // A line with no known status, which may be a row in unknown words.
  | nothing

// Each entry is a time or has a status. Returns none if both layouts fit.
pub fn layout(entries: [Statement], has_small_print: Bool) -> Layout? {
  first = try entries.find_where(entry => entry.loose_time is not none)
  last = try entries.find_last_where(entry => entry.loose_time is not none)
  rows = entries[first..=last].filter(entry => entry.has_status())
  top = end_at(entries, first - 1, entries[first].has_unread_above, rows)
  bottom = end_at(entries, last + 1, entries[last].has_unread_below, rows)

  are_times_above = match (top, bottom) {
    // There's a status too many, and small print at just one end shows which.
    (:row, :row)
      if has_small_print
        and is_small_print(entries[first - 1], rows) != is_small_print(entries[last + 1], rows) =>
          is_small_print(entries[first - 1], rows)
    // The status at the top is either the first row, or a heading that repeats one of the rows.
    (:row, :row) => is_repeated(entries[first - 1], entries[first..])
    (:row, _) => false
    (_, :row) => true
    (_, :nothing) => false
    (:nothing, _) => true
    else => if is_history(entries[first..=last], rows) { return none } else { false }
  }

  Layout {
    step_to_time: if are_times_above { -1 } else { 1 },
    first_row: if top == :unread { first } else { 0 },
    end: if bottom == :unread { last } else { entries.size },
  }
}

// `span` runs from the first time to the last. Two that are written differently, or that stand
// around a sentence, are more likely the email's own and its event's.
fn is_history(span: [Statement], rows: [Statement]) -> Bool {
  if rows.is_empty() { return false }
  span.size - rows.size > 2
    or (span.first()?.is_time_labeled == span.last()?.is_time_labeled
      and not rows.all(row => row.is_sentence))
}

fn end_at(entries: [Statement], at: Int, is_unread_between: Bool, rows: [Statement]) -> End {
  entry = entries.get(at) else return if is_unread_between { :unread } else { :nothing }
  stands_out = (entry.has_number() or entry.is_sentence) and not rows.any(row => row.is_sentence)
  if not (stands_out and is_repeated(entry, rows)) { return :row }
  if is_unread_between { :unread } else { :remark }
}

// It's a sentence, unlike the rows. A delivery in passing has already been left out, as a slogan.
fn is_small_print(entry: Statement, rows: [Statement]) -> Bool {
  entry.is_sentence
    and entry.statuses.all(status => status.state != :delivered)
    and not rows.any(row => row.is_sentence)
}

fn is_repeated(entry: Statement, others: [Statement]) -> Bool {
  state = entry.statuses.last()?.state
  others.any(other => other.statuses.any(status => status.state == state))
}
