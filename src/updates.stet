// Works out what one email says about its parcels.
import zone { Zone }
import extra/mime
import ./bodies
import ./contents {
  Contents, is_dated_in_body, is_delivered_before_return, marks_its_returns, may_deliver,
  names_only_a_delay, names_only_other_states, respects_delay,
}
import ./digests
import ./disputes
import ./email { Email }
import ./event_times { Postmark, When }
import ./last_scans
import ./passage { Passage }
import ./search_terms { SearchTerms }
import ./sightings {
  Account, Sighting, Sightings, could_date, could_date_a_delivery, reports_delivery_back,
}
import ./statements { Statement, parcels_in }
import ./states { State }
import ./subjects { doubt_from }

pub data Update { parcel: Text, state: State, time: Moment }

pub type Problem =
  | damaged(mime.RecoverableError)
  | no_date
  | no_number
  | no_status(parcel: Text)
  | unclear(parcel: Text)
  | stray_number(Text)

pub data Reading { updates: List<Update> = [], problems: List<Problem> = [] }

pub fn read(email: Email, terms: SearchTerms, local: Zone) -> Reading {
  // No email is passed over in silence.
  claim not result.updates.is_empty() or not result.problems.is_empty()
  claim every update in result.updates {
    contents_of(email, terms, local) is some(found)
      and (update.state != :delivered
        or may_deliver(found, result.updates, update.parcel, update.time))
  }

  claim every update in result.updates {
    contents_of(email, terms, local) is some(found) and respects_delay(found, update)
  }

  var reading = contents_of(email, terms, local).map(found => read_contents(found))
    else Reading { problems: [:no_date] }
  if email.damage is some(damage) { reading.problems.push(:damaged(damage)) }
  reading
}

// Returns none if the email has no date, since its times can't be read without one.
pub fn contents_of(email: Email, terms: SearchTerms, local: Zone) -> Contents? {
  claim if result is some(found) { marks_its_returns(found.subject) }

  sent = try email.sent
  postmark = Postmark { sent, offset: email.offset, local }
  subject = subjects.read(email.subject, terms, postmark)
  var body = bodies.read_best(email, subject, terms, postmark)
  body.last_scan = body.last_scan else last_scans.find(Passage(email.subject), postmark)
  Contents { subject, body, sent }
}

fn read_contents(email: Contents) -> Reading {
  proved require marks_its_returns(email.subject)

  claim every update in result.updates {
    if update.state == :delivered { email.allows_delivery(update.parcel, update.time) }
  }

  claim every update in result.updates {
    if update.state == :delivered and email.tells_of_delivery_back(update.parcel) {
      is_delivered_before_return(result.updates, update.parcel)
    }
  }

  claim every update in result.updates {
    if update.state == :delivered and email.denies_its_subject(update.parcel) {
      is_dated_in_body(email, result.updates, update.parcel)
    }
  }

  claim every update in result.updates { respects_delay(email, update) }

  // A digest whose subject tells of a return delivers nothing, unless it says what came back.
  claim if email.announces_return_among_several()
      and result.updates.any(update => update.state == :delivered) {
    result.updates.any(update => update.state is :returning | :returned)
  }

  accounts = disputes.settle(email, accounts_in(email))
  prove every account in accounts {
    if email.denies_its_subject(account.parcel) {
      disputes.dates_its_delivery(email.body, account.known)
    }
  }

  prove if email.announces_return_among_several()
      and accounts.any(account => account.known.has(:delivered)) {
    accounts.any(account => account.known.has_return())
  }

  var reading = Reading {}
  if accounts.is_empty() { reading.problems.push(:no_number) }
  for at, account in accounts {
    invariant every update in reading.updates {
      if update.state == :delivered and email.denies_its_subject(update.parcel) {
        is_dated_in_body(email, reading.updates, update.parcel)
      }
    }

    invariant if reading.updates.any(update => update.state == :delivered) {
      accounts.any(other => other.known.has(:delivered))
    }

    invariant if accounts[..at].any(done => done.known.has_return()) {
      reading.updates.any(update => update.state is :returning | :returned)
    }

    reading.add(account.parcel, account.known)
  }

  reading.problems.append(email.body.strays.map(number => Problem.stray_number(number)))
  reading
}

// Returns an account for each parcel that the email names, in that order.
fn accounts_in(email: Contents) -> List<Account> {
  proved require marks_its_returns(email.subject)

  claim result.map(account => account.parcel) == parcels_in(email.subject + email.body.statements)
  claim every account in result { email.is_only_about(account.parcel) == (result.size == 1) }
  claim if email.announces_return_among_several() { result.size > 1 }
  claim every account in result {
    every found in account.known.found {
      if found.state == :delivered { email.allows_delivery(account.parcel, found.time) }
    }
  }

  claim every account in result {
    if email.tells_of_delivery_back(account.parcel) { account.known.tells_of_delivery_back }
  }

  claim every account in result {
    every found in account.known.found {
      if email.is_delay_notice_for(account.parcel) and found.state != :delayed {
        could_date(email.body.statements, found.state, found.time)
      }
    }
  }

  (subject, body) = (email.subject[..], email.body.statements[..])
  match parcels_in(subject + body) {
    [] => []
    [parcel] => [
      Account { parcel, known: read_one(subject, body, email.sent, email.body.last_scan) },
    ]
    parcels => {
      by_parcel = digests.read(subject, body, email.sent)
      parcels.map(parcel => Account {
        parcel,
        known: by_parcel.get(parcel) else Sightings.unclear(),
      })
    }
  }
}

// A subject that names several states can't settle anything, and is read as part of the body.
fn read_one(subject: [Statement], body: [Statement], sent: Moment, last_scan: When?) -> Sightings {
  proved require marks_its_returns(subject)

  claim if reports_delivery_back(subject + body) { result.tells_of_delivery_back }

  // If the subject gives the parcel another state, it's delivered only if the email says when.
  claim if names_only_other_states(subject) {
    every found in result.found {
      if found.state == :delivered {
        could_date_a_delivery(subject, found.time) or could_date_a_delivery(body, found.time)
      }
    }
  }

  claim if names_only_a_delay(subject) {
    every found in result.found {
      if found.state != :delayed { could_date(body, found.state, found.time) }
    }
  }

  announced = subject.flat_map(statement => statement.statuses)
  if announced.all(status => status.state == announced[0].state) {
    sightings.read(announced.first(), body, sent, doubt_from(subject), last_scan)
  } else {
    sightings.read(none, subject + body, sent, doubt_from(subject), last_scan)
  }
}

fn Reading.add(edit self, parcel: Str, sightings: Sightings) {
  // A parcel that an email names gets an update, or else the owner is told why not.
  claim @updates.any(update => update.parcel == parcel)
    or @problems.has(:unclear(parcel))
    or @problems.has(:no_status(parcel))

  // Each sighting gives one update, with its time, and nothing else changes.
  spec first = (old @updates).size
  claim (old @updates).is_prefix_of(@updates) and (old @problems).is_prefix_of(@problems)
  claim @updates.size == first + sightings.found.size
  claim every found in sightings.found {
    any update in @updates[first..] { is_update_for(update, parcel, found, sightings) }
  }

  claim every update in @updates[first..] {
    any found in sightings.found { is_update_for(update, parcel, found, sightings) }
  }

  // A delivery back to the shop isn't taken for one to the customer.
  claim if sightings.tells_of_delivery_back
      and @updates[first..].any(update => update.state == :delivered) {
    is_delivered_before_return(@updates, parcel)
  }

  // They're in order of time, and ties are in the order of a journey.
  claim every later in first..@updates.size {
    every earlier in first..later {
      (@updates[earlier].time, Int(@updates[earlier].state))
        <= (@updates[later].time, Int(@updates[later].state))
    }
  }

  came_back = sightings.came_back()
  var added = sightings.found.map(found => {
    state = if came_back and found.state == :delivered { State.returned } else { found.state }
    Update { parcel, state, time: found.time }
  })

  // A history may be newest first, so its own order can't break ties.
  added.sort_by(update => (update.time, Int(update.state)))
  @updates.append(added)

  if sightings.is_unclear {
    @problems.push(:unclear(parcel))
  } else if sightings.found.is_empty() {
    @problems.push(:no_status(parcel))
  }
}

// The only state that's changed is delivered, to returned, and only if the parcel came back.
spec fn is_update_for(update: Update, parcel: Str, found: Sighting, all: Sightings) -> Bool {
  is_return = found.state == :delivered
    and all.tells_of_delivery_back
    and not sightings.is_delivered_first(all.found)
  update.parcel == parcel
    and update.time == found.time
    and update.state == if is_return { State.returned } else { found.state }
}
