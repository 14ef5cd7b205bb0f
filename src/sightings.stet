// Works out which events an email reports for one parcel. It may give a history, in which each
// status has a time, and it may announce a state, whose time is elsewhere or is the email's own.
import ./event_times { When }
import ./headline
import ./statements { Statement, Status }
import ./states { State }

pub data Sighting { state: State, time: Moment }

pub data Sightings {
  found: List<Sighting>,
  is_unclear: Bool,  // It announces something more, which couldn't be settled.
}

pub fn read(subject: Status?, body: [Statement], sent: Moment) -> Sightings {
  loose_times = body.filter_map(statement => statement.loose_time)
  is_stacked_history = loose_times.size > 1
  statuses = if is_stacked_history {
    paired_with_loose_times(body)
  } else {
    body.flat_map(statement => statement.statuses)
  }

  var found = statuses.filter_map(status => sighting(status.state, try status.when, sent))
  var is_unclear = false

  // A history that reaches the end of the journey leaves nothing to announce.
  if not found.any(known => known.state.is_final()) {
    match headline.choose(subject?.state, statuses.map(status => status.state)) {
      :state(state)
          if not statuses.any(status => status.state == state and status.when is not none) => {
        loose_time = if is_stacked_history { none } else { loose_times.first() }
        if sighting(state, loose_time else subject?.when else :at(sent), sent) is some(announced) {
          found.push(announced)
        }
      }
      :state(_) | :nothing => {}
      :unclear => is_unclear = true
    }
  }

  Sightings { found, is_unclear }
}

// "In transit, 9 January" is in transit now, but "Delivered 9 January" is only a promise.
fn sighting(state: State, when: When, sent: Moment) -> Sighting? {
  match when {
    :at(time) => Sighting { state, time }
    :forecast => if state.is_final() { none } else { Sighting { state, time: sent } }
  }
}

// In a stacked history, each time is on the line above its status or on the line below.
fn paired_with_loose_times(body: [Statement]) -> List<Status> {
  entries = body.filter(statement => statement.loose_time is not none or statement.has_status())
  step = if are_times_above(entries) { -1 } else { 1 }
  var statuses = List<Status>()
  for at, entry in entries {
    if entry.statuses is [Status { state, when: none }] {
      statuses.push(Status { state, when: entries.get(at + step)?.loose_time })
    } else {
      statuses.extend(entry.statuses)
    }
  }

  statuses
}

// A status above the first time is either the first row, or a heading that repeats one of the rows.
fn are_times_above(entries: [Statement]) -> Bool {
  if entries.last()?.loose_time is not none { return false }
  first_time = entries.find_where(entry => entry.loose_time is not none) else return false
  above = entries.get(first_time - 1)?.statuses.last() else return true
  entries[first_time..].any(entry => entry.statuses.any(status => status.state == above.state))
}
