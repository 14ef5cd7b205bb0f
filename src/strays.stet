// A stray is a word that may be a tracking number, in a row with a status but no parcel's number.
// Where other rows have both, that row is likely to be about a parcel of its own.
import ./marking { Mark, Marked }
import ./own_numbers { OwnNumbers }
import ./retractions { Retraction }
import ./tracking { Found }

data Row { marks: List<Mark>, strays: List<Text> = [], has_retraction: Bool, ends_with_colon: Bool }

fn Row.has_number(self) -> Bool { @marks.any(mark => mark.is_number()) }
fn Row.has_status(self) -> Bool { @marks.any(mark => mark.is_status()) }

// Unmarks each row that has a stray, and what follows it up to the next parcel or heading. Returns
// the strays. `retractions` are in order, and `named` are the parcels in the subject.
pub fn set_aside(
  edit marked: Marked,
  retractions: [Retraction],
  named: [Text],
  own: OwnNumbers,
) -> List<Text> {
  numbers = named + marked.marks.filter_map(mark => mark.number())
  own_sizes = Set.of(numbers.filter(number => own.has(number)).map(number => Int(number.size)))
  unlabeled = tracking.find_possible(marked.passage, own_sizes)
    .filter(found => marked.marks_among(found.first, found.end).is_empty())
  if unlabeled.is_empty() { return [] }

  rows = rows_of(marked, retractions, unlabeled, Set.of(numbers))
  if not rows.any(row => row.has_number() and (row.has_status() or row.has_retraction)) {
    return []
  }

  var kept = List<Mark>(), strays = Set<Text>(), is_astray = false
  for at, row in rows {
    is_heading = row.ends_with_colon and row.has_status() and rows.get(at + 1)?.has_number() == true
    if row.has_number() or is_heading { is_astray = false }
    if not row.strays.is_empty() { is_astray = true }
    strays.extend(row.strays)
    if not is_astray { kept.extend(row.marks) }
  }

  marked.marks = kept
  strays.keys()
}

fn rows_of(
  marked: Marked,
  retractions: [Retraction],
  unlabeled: [Found],
  parcels: Set<Text>,
) -> List<Row> {
  var rows = List<Row>(), first = 0
  for end in marked.passage.row_ends() {
    marks = marked.marks_among(first, end)
    has_retraction = not among(retractions, first, end).is_empty()
    var row = Row {
      marks,
      has_retraction,
      ends_with_colon: marked.passage.gap_before(end).has(':'),
    }

    if row.has_status() and not row.has_number() {
      from = unlabeled.partition_point(found => found.first < first)
      row.add_unlabeled(
        unlabeled[from..unlabeled.partition_point(found => found.first < end)],
        parcels,
      )
    }

    rows.push(row)
    first = end
  }

  rows
}

// Returns the retractions that end in the words `first..end`.
fn among(all: [Retraction], first: Int, end: Int) -> [Retraction] {
  from = all.partition_point(retraction => retraction.last_word < first)
  all[from..all.partition_point(retraction => retraction.last_word < end)]
}

// A number that's known from elsewhere in the email is no stray.
fn Row.add_unlabeled(edit self, unlabeled: [Found], parcels: Set<Text>) {
  for found in unlabeled {
    if parcels.has(found.number) {
      @marks.push(Mark { meaning: :number(found.number), first: found.first, end: found.end })
    } else {
      @strays.push(found.number)
    }
  }

  @marks.sort_by(mark => mark.first)
  if @has_number() { @strays.clear() }
}
