// Shares out the statements of an email about several parcels. A status belongs to the number
// before it, unless it's a heading over a list of numbers.
import ./statements { Statement }

pub data Section { parcels: List<Text>, statements: List<Statement> }

// Returns none if each status might as well belong to the number after it.
pub fn split(all: [Statement]) -> List<Section>? {
  // No statement is made up.
  claim if result is some(sections) {
    every section in sections {
      every statement in section.statements { all.has(statement) }
    }
  }

  // A statement with both a number and a status has a section, which it shares with no other
  // number.
  claim every own in all {
    if own.has_number() and own.has_status() {
      result is some(sections) and any section in sections { belongs_to(section, own) }
    }
  }

  first = all.find_where(statement => statement.has_number()) else return []
  is_intro_a_heading = not all[first..].any(statement => statement.has_status())
  var heading = if is_intro_a_heading { copy all[..first] } else { [] }
  var sections = List<Section>()
  for at, statement in all {
    invariant every line in heading { all.has(line) }

    if is_heading(all, at) {
      heading = [statement]
    } else if statement.has_number() {
      // A line that wasn't understood may be another heading.
      if at > first and not statement.is_next_line { heading = [] }
      inherited = if is_covered(statement, heading) { copy heading } else { [] }
      sections.push(Section { parcels: statement.numbers, statements: inherited + [statement] })
    } else if at > first {
      if statement.has_status() { heading = [] }
      sections[sections.size - 1].statements.push(statement)
    }
  }

  might_statuses_lead = not is_intro_a_heading
    and all[..first].any(statement => statement.has_status())
    and not all.any(statement => statement.has_number() and statement.has_status())
    and not sections[sections.size - 1].statements.any(statement => statement.has_status())
    and not is_heading(all, first - 1)
  if might_statuses_lead { none } else { sections }
}

pub spec fn belongs_to(section: Section, own: Statement) -> Bool {
  section.parcels == own.numbers
    and section.statements.first() == own
    and every other in section.statements[1..] { other.numbers.is_empty() }
}

// A heading doesn't cover a row that has a status of its own, or that denies or only promises the
// heading's.
fn is_covered(row: Statement, heading: [Statement]) -> Bool {
  claim if result { not row.has_status() }

  not row.has_status()
    and not heading.any(line => line.statuses.any(status => row.withheld.has(status.state)))
}

fn is_heading(all: [Statement], at: Int) -> Bool {
  all[at].ends_with_colon
    and all[at].has_status()
    and not all[at].has_number()
    and all.get(at + 1) is some(next)
    and next.has_number()
    and next.is_next_line
}
