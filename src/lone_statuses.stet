// In an email about several parcels, a status that stands alone on its line may be about the number
// above it, or may be a heading over the one below.
import ./marking { Mark }
import ./parcel_words { parcel_word }
import ./passage { Passage }
import ./sections { Section }
import ./statements { Statement }

// Says whether a statement's marks are a line such as "Delivered" or "Delivered today (2)".
pub fn stands_alone(passage: Passage, marks: [Mark]) -> Bool {
  if not (marks.any(mark => mark.is_status()) and marks.all(mark => fits_heading(mark))) {
    return false
  }

  line = passage.words[marks[0].first].line
  var at = passage.words.partition_point(word => word.line < line)
  for mark in marks {
    if not are_trimmings(passage, at, mark.first) { return false }
    at = mark.end
  }

  are_trimmings(passage, at, passage.words.partition_point(word => word.line <= line))
}

// Says whether the words `first..end` are only a count, or what else a heading adds to its status.
fn are_trimmings(passage: Passage, first: Int, end: Int) -> Bool {
  for at in first..end {
    word = passage.word(at)
    if not (word.to_int() is not none
        or word is "on" | "today"
        or parcel_word(word)?.in_heading == true) {
      return false
    }
  }

  true
}

// A heading may name a day, but only an event has a time of day.
fn fits_heading(mark: Mark) -> Bool {
  mark.is_status() or (mark.meaning is :time(:at(time, not_before)) and not_before < time)
}

// Returns the parts that hold whether or not the body's lone statuses are headings. If they can't
// be, that's all of them.
pub fn certain_parts(take parts: List<Section>, body: [Statement]) -> List<Section> {
  // No statement is made up, and none that has both a number and a status is lost.
  claim every kept in result {
    any part in parts {
      every statement in kept.statements { part.statements.has(statement) }
    }
  }

  claim every part in parts {
    if part.statements.first() is some(own) and own.has_number() and own.has_status() {
      any kept in result {
        kept.parcels == part.parcels and kept.statements.first() == own
      }
    }
  }

  if may_be_headings(parts, body) { parts.filter_map(part => certain_part(part)) } else { parts }
}

fn may_be_headings(parts: [Section], body: [Statement]) -> Bool {
  first_lone = body.find_where(statement => statement.stands_alone) else return false
  first_number = body.find_where(statement => statement.has_number()) else return false

  // The body is also judged by itself, since the subject may give the status that the last
  // parcel's heading has.
  first_lone < first_number
    or leaves_a_parcel_out(parts)
    or leaves_a_parcel_out(sections.split(body) else [])
}

fn leaves_a_parcel_out(parts: [Section]) -> Bool {
  with_status = parts.filter(part => part.statements.any(statement => statement.has_status()))
  covered = Set.of(with_status.flat_map(part => part.parcels))
  not parts.all(part => part.parcels.all(parcel => covered.has(parcel)))
}

// A parcel keeps the status in its own row, and what follows that up to a lone status. It keeps a
// heading with a colon if there's no lone status to contradict it.
fn certain_part(part: Section) -> Section? {
  all = part.statements
  if not all[0].has_number() {
    return if all.any(statement => statement.stands_alone) { none } else { part }
  }

  below = all[1..]
  own_row = all[..1 + (below.find_where(statement => statement.opens_line) else below.size)]
  if not own_row.any(statement => statement.has_status()) { return none }
  end = 1 + (below.find_where(statement => statement.stands_alone) else below.size)
  Section { parcels: part.parcels, statements: all[..end] }
}
