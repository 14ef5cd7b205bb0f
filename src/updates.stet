// Works out what one email says about its parcels.
import zone { Zone }
import extra/mime
import ./email { Email }
import ./event_times { Postmark }
import ./phrases { Phrasebook }
import ./sightings { Sightings }
import ./statements { Statement }
import ./states { State }

pub data Update { parcel: Text, state: State, time: Moment }

pub type Problem =
  | damaged(mime.RecoverableError)
  | no_date
  | no_number
  | no_status(parcel: Text)
  | unclear(parcel: Text)

pub data Reading { updates: List<Update> = [], problems: List<Problem> = [] }

pub fn read(email: Email, phrasebook: Phrasebook, local: Zone) -> Reading {
  var reading = if email.sent is some(sent) {
    read_text(email, phrasebook, Postmark { sent, offset: email.offset, local })
  } else {
    Reading { problems: [:no_date] }
  }

  if email.damage is some(damage) { reading.problems.push(:damaged(damage)) }
  reading
}

fn read_text(email: Email, phrasebook: Phrasebook, postmark: Postmark) -> Reading {
  subject = statements.read(email.subject, phrasebook, postmark)
  body = best_body(email, phrasebook, postmark)
  parcels = Set.of((subject + body).flat_map(statement => statement.numbers)).keys()
  if parcels.is_empty() { return Reading { problems: [:no_number] } }
  [parcel] = parcels else return Reading { problems: parcels.map(each => Problem.unclear(each)) }

  // A subject that names several states can't settle anything, and is read as part of the body.
  var reading = Reading {}
  announced = subject.flat_map(statement => statement.statuses)
  if announced.all(status => status.state == announced[0].state) {
    reading.add(parcel, sightings.read(announced.first(), body, postmark.sent))
  } else {
    reading.add(parcel, sightings.read(none, subject + body, postmark.sent))
  }

  reading
}

// The plain version may be just a note that says to read the other.
fn best_body(email: Email, phrasebook: Phrasebook, postmark: Postmark) -> List<Statement> {
  var body = List<Statement>()
  for version in email.bodies {
    body = statements.read(version, phrasebook, postmark)
    has_number = body.any(statement => not statement.numbers.is_empty())
    if has_number and body.any(statement => not statement.statuses.is_empty()) { break }
  }

  body
}

fn Reading.add(edit self, parcel: Str, sightings: Sightings) {
  // A parcel that an email names gets an update, or else the owner is told why not.
  claim @updates.any(update => update.parcel == parcel)
    or @problems.has(:unclear(parcel))
    or @problems.has(:no_status(parcel))

  @updates.append(sightings.found.map(found => Update {
    parcel,
    state: found.state,
    time: found.time,
  }))

  if sightings.is_unclear {
    @problems.push(:unclear(parcel))
  } else if sightings.found.is_empty() {
    @problems.push(:no_status(parcel))
  }
}
