// Finds the statuses in a body, and their times. In a stacked history, those are on lines of their
// own.
import ./sightings {
  Doubt, could_date, could_date_a_delivery, has_no_loose_forecast, is_back, reports_delivery_back,
}
import ./stacking
import ./statements { Statement, Status }

pub data History {
  statuses: List<Status>,
  is_stacked: Bool,
  fits_both_layouts: Bool,  // Its times could be above their statuses, or below.
}

pub fn History.new(body: [Statement], doubt: Doubt) -> History {
  is_stacked = is_stacked_history(body)
  History {
    statuses: statuses_in(body, doubt),
    is_stacked,
    fits_both_layouts: is_stacked and layout_of(entries_of(body), doubt) is none,
  }
}

pub fn History.is_unclear(self) -> Bool { @is_stacked and @fits_both_layouts }

// One that's unclear, or that reaches the end of the journey, leaves nothing more to announce.
pub fn History.leaves_room(self) -> Bool {
  not @is_unclear() and not @statuses.any(status => status.state.is_final() and status.is_dated())
}

// A state that's in doubt needs a time of its own, in its sentence or its row of a history.
pub fn statuses_in(body: [Statement], doubt: Doubt) -> List<Status> {
  claim every status in result {
    if doubt != :nothing and status.state == :delivered {
      status.when is some(:at(time, _)) and could_date_a_delivery(body, time)
    }
  }

  claim every status in result {
    if doubt == :all_but_delay and status.state != :delayed {
      status.when is some(:at(time, _)) and could_date(body, status.state, time)
    }
  }

  claim if doubt != :all_but_delay and reports_delivery_back(body) {
    result.any(status => is_back(status))
  }

  all = if is_stacked_history(body) {
    paired_with_loose_times(body, doubt)
  } else {
    body.flat_map(statement => statement.statuses)
  }

  all.filter(status => not doubt.covers(status.state) or status.is_dated())
}

pub fn is_stacked_history(body: [Statement]) -> Bool {
  body.count(statement => statement.loose_time is not none) > 1
}

fn entries_of(body: [Statement]) -> List<Statement> {
  body.filter(statement => statement.loose_time is not none or statement.has_status())
}

fn layout_of(entries: [Statement], doubt: Doubt) -> stacking.Layout? {
  stacking.layout(entries, has_small_print: doubt == :all_but_delay)
}

// In a stacked history, each time is on the line above its status or on the line below.
fn paired_with_loose_times(body: [Statement], doubt: Doubt) -> List<Status> {
  proved require is_stacked_history(body)

  claim every status in result {
    if status.when is some(:at(time, _)) { could_date(body, status.state, time) }
  }

  claim if reports_delivery_back(body) { result.any(status => is_back(status)) }

  entries = entries_of(body)
  layout = layout_of(entries, doubt)
  var statuses = List<Status>()
  for at, entry in entries {
    invariant if has_no_loose_forecast(body)
        and entries[..at].any(done => done.statuses.any(status => is_back(status))) {
      statuses.any(status => is_back(status))
    }

    if entry.statuses is [status]
        and status.when is none
        and layout is some(rows)
        and rows.first_row <= at < rows.end {
      when = entries.get(at + rows.step_to_time)?.loose_time
      statuses.push(Status { ..status, when, is_paired: true })
    } else {
      statuses.extend(entry.statuses)
    }
  }

  statuses
}
