// Works out what one email says about its parcels.
import extra/mime
import ./email { Email }
import ./headline
import ./hedges
import ./passage { Passage }
import ./phrases { Phrasebook }
import ./states { State }
import ./tracking

pub data Update { parcel: Text, state: State, time: Moment }

pub type Problem =
  | damaged(mime.RecoverableError)
  | no_date
  | no_number
  | no_status(parcel: Text)
  | unclear(parcel: Text)

pub data Reading { updates: List<Update> = [], problems: List<Problem> = [] }

pub fn read(email: Email, phrasebook: Phrasebook) -> Reading {
  var reading = if email.sent is some(sent) {
    read_text(email, sent, phrasebook)
  } else {
    Reading { problems: [:no_date] }
  }

  if email.damage is some(damage) { reading.problems.push(:damaged(damage)) }
  reading
}

data Findings { numbers: List<Text>, states: List<State> }

fn find(text: Str, phrasebook: Phrasebook) -> Findings {
  passage = Passage(text)
  Findings {
    numbers: tracking.find_all(passage).map(found => found.number),
    states: hedges.facts_among(passage, phrasebook.find_all(passage)).map(fact => fact.state),
  }
}

fn read_text(email: Email, sent: Moment, phrasebook: Phrasebook) -> Reading {
  subject = find(email.subject, phrasebook)
  var body = Findings { numbers: [], states: [] }
  for version in email.bodies {
    // The plain version may be just a note that says to read the other.
    body = find(version, phrasebook)
    if not body.numbers.is_empty() and not body.states.is_empty() { break }
  }

  parcels = Set.of(subject.numbers + body.numbers).keys()
  if parcels.is_empty() { return Reading { problems: [:no_number] } }
  [parcel] = parcels else return Reading { problems: parcels.map(each => Problem.unclear(each)) }
  match headline.choose(subject.states.first(), body.states) {
    :state(state) => Reading { updates: [Update { parcel, state, time: sent }] }
    :unclear => Reading { problems: [:unclear(parcel)] }
    :nothing => Reading { problems: [:no_status(parcel)] }
  }
}
