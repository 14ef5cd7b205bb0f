// Finds when an email says that its parcel was last scanned, and dates an "in transit" by that.
import ./event_times { Postmark, When }
import ./histories { History }
import ./passage { Passage }
import ./statements { Statement, Status }

// Returns the first time after "last scan" or "last scanned", in the same sentence or row. If
// there are several, as in a quoted email, it's the latest.
pub fn find(passage: Passage, postmark: Postmark) -> When? {
  labels = label_ends(passage)
  if labels.is_empty() { return none }

  times = event_times.find_all(passage, postmark).filter(time => time.when != :forecast)
  rows = passage.row_ends()
  scans = labels.filter_map(label => {
    time = try times.get(times.partition_point(found => found.first <= label))
    is_near = passage.words[time.first].sentence == passage.words[label].sentence
      or time.first < rows[rows.partition_point(end => end <= label)]
    if is_near { time.when } else { none }
  })

  scans.max_by(when => if when is :at(moment, _) { moment } else { panic("it's no forecast") })
}

// Returns the last word of each label.
fn label_ends(passage: Passage) -> List<Int> {
  var ends = List<Int>()
  if not passage.text.contains("scan") { return ends }
  for at in 1..passage.words.size {
    if passage.word(at) is "scan" | "scanned" and passage.word(at - 1) == "last" { ends.push(at) }
  }

  ends
}

// For an email that announces "in transit". Those that have no time of their own, in the body or
// the subject, become one that has the scan's.
pub fn date_transit(edit history: History, scan: When, subject: Status?, body: [Statement]) {
  // It dates no other state, and loses none.
  claim every status in history.statuses {
    status.state == :in_transit or (old history.statuses).has(status)
  }

  claim every status in old history.statuses {
    status.state == :in_transit or history.statuses.has(status)
  }

  if subject is some(status) and status.state == :in_transit and status.is_dated() { return }

  // The scan's own line isn't a row, so with a line such as "Date: …" it makes no history.
  other_lines = body.filter(line => not (line.is_time_labeled and line.loose_time == scan))
  history.is_stacked = histories.is_stacked_history(other_lines)
  if not history.leaves_room() { return }

  var kept = history.statuses.filter(status => not needs_time(status, history.is_stacked))
  is_needed = kept.size < history.statuses.size or subject?.state == :in_transit
  if is_needed and not kept.any(status => status.state == :in_transit and status.when == scan) {
    kept.push(Status { state: :in_transit, when: scan })
  }

  history.statuses = kept
}

// A time on another line is only a status's own if they're a row of a history.
fn needs_time(status: Status, is_stacked: Bool) -> Bool {
  status.state == :in_transit and (not status.is_dated() or (status.is_paired and not is_stacked))
}
