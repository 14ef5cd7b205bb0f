// Finds when an email says that its parcel was last scanned.
import ./event_times { Postmark, When }
import ./passage { Passage }

// Returns the first time after "last scan" or "last scanned", in the same sentence or row. If
// there are several, as in a quoted email, it's the latest.
pub fn find(passage: Passage, postmark: Postmark) -> When? {
  labels = label_ends(passage)
  if labels.is_empty() { return none }

  times = event_times.find_all(passage, postmark).filter(time => time.when != :forecast)
  rows = passage.row_ends()
  scans = labels.filter_map(label => {
    time = try times.get(times.partition_point(found => found.first <= label))
    is_near = passage.words[time.first].sentence == passage.words[label].sentence
      or time.first < rows[rows.partition_point(end => end <= label)]
    if is_near { time.when } else { none }
  })

  scans.max_by(when => if when is :at(moment, _) { moment } else { panic("it's no forecast") })
}

// Returns the last word of each label.
fn label_ends(passage: Passage) -> List<Int> {
  var ends = List<Int>()
  if not passage.text.contains("scan") { return ends }
  for at in 1..passage.words.size {
    if passage.word(at) is "scan" | "scanned" and passage.word(at - 1) == "last" { ends.push(at) }
  }

  ends
}
