// Reads an email's subject, and works out what that puts in doubt in the body.
import ./contents {
  gives_another_state, marks_its_returns, names_only_a_delay, names_only_other_states,
}
import ./event_times { Postmark }
import ./search_terms { SearchTerms }
import ./sections
import ./sightings { Doubt }
import ./statements { Statement, parcels_in }

// If the subject announces a return, that's the delivery that the body tells of.
pub fn read(text: Str, terms: SearchTerms, postmark: Postmark) -> List<Statement> {
  claim marks_its_returns(result)

  var subject = statements.read(text, terms, postmark)
  for edit statement in subject {
    for edit status in statement.statuses { status.is_delivery_back = status.state == :returned }
  }

  subject
}

pub fn announces_return(subject: [Statement]) -> Bool {
  subject.any(statement => statement.statuses.any(status => status.state == :returned))
}

// Under a subject that only names other states, a "delivered" is likely to be an advertisement.
pub fn casts_doubt(subject: [Statement]) -> Bool {
  claim result == names_only_other_states(subject)

  announced = subject.flat_map(statement => statement.statuses)
  not announced.is_empty() and announced.all(status => status.state != :delivered)
}

// What a subject puts in doubt, in an email about one parcel.
pub fn doubt_from(subject: [Statement]) -> Doubt {
  claim (result != :nothing) == names_only_other_states(subject)
  claim (result == :all_but_delay) == names_only_a_delay(subject)

  if not casts_doubt(subject) { return :nothing }
  is_delay = subject.all(statement => statement.statuses.all(status => status.state == :delayed))
  if is_delay { :all_but_delay } else { :delivery }
}

pub fn names_one_other_state(subject: [Statement]) -> Bool {
  announced = subject.flat_map(statement => statement.statuses)
  casts_doubt(subject) and announced.all(status => status.state == announced[0].state)
}

// Returns the parcels that a subject names, and gives a state other than delivered.
pub fn parcels_in_doubt(subject: [Statement]) -> Set<Text> {
  claim every parcel: Text {
    if gives_another_state(subject, parcel) { result.has(parcel) }
  }

  // If none of its states is delivered, it doesn't matter which of them goes with which number.
  if casts_doubt(subject) { return Set.of(parcels_in(subject)) }

  var doubted = Set<Text>()
  named = sections.split(subject) else []
  for at, section in named {
    invariant every done in named[..at] {
      if names_only_other_states(done.statements) {
        every parcel in done.parcels { doubted.has(parcel) }
      }
    }

    if casts_doubt(section.statements) { doubted.extend(section.parcels) }
  }

  doubted
}
