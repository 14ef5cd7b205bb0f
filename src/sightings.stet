// Works out which events an email reports for one parcel. It may give a history, in which each
// status has a time, and it may announce a state, whose time is elsewhere or is the email's own.
import ./event_times { When }
import ./headline
import ./histories { History }
import ./last_scans
import ./statements { Statement, Status }
import ./states { State }

pub data Sighting {
  state: State,
  time: Moment,
  not_before: Moment?,  // How early it may have been, if the email gives it a time or a day.
} where not_before is not some(start) or start <= time

pub data Sightings {
  found: List<Sighting>,
  is_unclear: Bool,                      // It announces something more, which couldn't be settled.
  tells_of_delivery_back: Bool = false,  // It says that the parcel was delivered to the sender.
}

// What an email says about one of its parcels.
pub data Account { parcel: Text, known: Sightings }

// The states that a subject leaves no room for, unless the body gives them a time of their own.
pub type Doubt = nothing | delivery | all_but_delay

pub fn Doubt.covers(self, state: State) -> Bool {
  match self {
    :nothing => false
    :delivery => state == :delivered
    :all_but_delay => state != :delayed
  }
}

// The time is written with a "delivered", or on a line of its own.
pub spec fn could_date_a_delivery(text: [Statement], time: Moment) -> Bool {
  any statement in text {
    is_at(statement.loose_time, time) or any status in statement.statuses {
      status.state == :delivered and is_at(status.when, time)
    }
  }
}

// The time is written with that state, or on a line of its own in a history of two or more.
pub spec fn could_date(text: [Statement], state: State, time: Moment) -> Bool {
  any statement in text {
    (is_at(statement.loose_time, time) and text.count(other => other.loose_time is not none) > 1)
      or any status in statement.statuses { status.state == state and is_at(status.when, time) }
  }
}

// A return is worded as a delivery, and no time that could be its own is a forecast.
pub spec fn reports_delivery_back(text: [Statement]) -> Bool {
  has_no_loose_forecast(text)
    and any statement in text { statement.statuses.any(status => is_back(status)) }
}

pub spec fn has_no_loose_forecast(text: [Statement]) -> Bool {
  every statement in text { statement.loose_time is not some(:forecast) }
}

pub spec fn is_back(status: Status) -> Bool {
  status.state == :returned and status.is_delivery_back and status.when is not some(:forecast)
}

spec fn is_at(when: When?, time: Moment) -> Bool {
  when is some(:at(written, _)) and written == time
}

pub fn read(
  subject: Status?,
  body: [Statement],
  sent: Moment,
  doubt: Doubt,
  last_scan: When? = none,
) -> Sightings {
  claim if doubt == :all_but_delay and subject?.state == :delayed {
    every found in result.found {
      if found.state != :delayed { could_date(body, found.state, found.time) }
    }
  }

  claim if doubt != :nothing and subject?.state != :delivered {
    every found in result.found {
      if found.state == :delivered { could_date_a_delivery(body, found.time) }
    }
  }

  claim if subject?.is_delivery_back == true or reports_delivery_back(body) {
    result.tells_of_delivery_back
  }

  var history = History(body, doubt)
  announced = headline.choose(subject?.state, history.statuses.map(status => status.state))
  if announced == :state(:in_transit) and last_scan is some(scan) {
    last_scans.date_transit(edit history, scan, subject, body)
  }

  timed = history.statuses.filter(status => status.when is not none)
  prove every status in timed {
    if doubt != :nothing and status.state == :delivered {
      status.when is some(:at(time, _)) and could_date_a_delivery(body, time)
    }
  }

  var found = timed.filter_map(status => sighting(status.state, status.when, sent))
  prove if announced == :state(:delivered) and subject?.state != :delivered and doubt != :nothing {
    timed.any(status => status.state == :delivered)
  }

  var is_unclear = history.is_unclear()
  if history.leaves_room() {
    match announced {
      :state(state) if not timed.any(status => status.state == state) => {
        loose_times = body.filter_map(statement => statement.loose_time)
        loose_time = if history.is_stacked { none } else { loose_times.first() }
        if sighting(state, loose_time else subject?.when, sent) is some(known) { found.push(known) }
      }
      :state(_) | :nothing => {}
      :unclear => is_unclear = true
    }
  }

  // Even a return that's in doubt says who a delivery was to.
  tells_of_delivery_back = subject?.is_delivery_back == true
    or histories.statuses_in(body, :nothing)
      .any(status => status.is_delivery_back and status.when != :forecast)
  Sightings { found, is_unclear, tells_of_delivery_back }
}

pub fn Sightings.unclear() -> Sightings { Sightings { found: [], is_unclear: true } }

// Adds what another part of the same email says about the parcel.
pub fn Sightings.add(edit self, more: Sightings) {
  claim @found == old @found + more.found
  claim @tells_of_delivery_back == (old @tells_of_delivery_back or more.tells_of_delivery_back)

  @found.extend(more.found)
  if more.is_unclear { @is_unclear = true }
  if more.tells_of_delivery_back { @tells_of_delivery_back = true }
}

pub fn Sightings.has(self, state: State) -> Bool { @found.any(known => known.state == state) }

pub fn Sightings.has_return(self) -> Bool {
  @found.any(known => known.state is :returning | :returned)
}

// Leaves out the deliveries, and says so if there were any.
pub fn Sightings.without_deliveries(self) -> Sightings {
  claim every found in result.found { found.state != :delivered }

  found = @found.filter(known => known.state != :delivered)
  Sightings { ..self, found, is_unclear: @is_unclear or found.size < @found.size }
}

// Says whether the email's deliveries were to the sender. They weren't if it dates one before the
// return, since a history may have a delivery to the customer, which is final, and then a return.
pub fn Sightings.came_back(self) -> Bool {
  claim result == (@tells_of_delivery_back and not is_delivered_first(@found))

  if not @tells_of_delivery_back { return false }
  returns = @found.filter(known => known.state == :returned)
  back = returns.filter_map(known => known.not_before).min() else return true
  not @found.any(known => known.state == :delivered and known.time < back)
}

// Some return has a date, and some delivery is before every return that has one.
pub spec fn is_delivered_first(found: [Sighting]) -> Bool {
  (any back in found { back.state == :returned and back.not_before is not none })
    and any delivery in found {
      delivery.state == :delivered and every back in found {
        if back.state == :returned and back.not_before is some(start) { delivery.time < start }
      }
    }
}

// "In transit, 9 January" is in transit now, but "Delivered 9 January" is only a promise.
fn sighting(state: State, when: When?, sent: Moment) -> Sighting? {
  match when {
    some(:at(time, not_before)) => Sighting { state, time, not_before }
    some(:forecast) if state.is_final() => none
    some(:forecast) | none => Sighting { state, time: sent, not_before: none }
  }
}
