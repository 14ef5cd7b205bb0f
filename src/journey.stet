// Runs a parcel's timeline through the state machine. It starts from the first event each time,
// because an event that arrives late can change which of the later ones make sense.
import ./states { State, can_change }
import ./timeline { Event }

pub data Step {
  event: Event,
  flagged_in: State?,  // If the event wasn't applied, the state that forbade it.
  is_progress: Bool,
}

// An unfinished parcel's wait depends on more than its timeline, so waits.stet works that out.
pub data Journey {
  steps: List<Step>,
  state: State,
  finished_at: Moment?,  // When it was first delivered or returned.
}

// The first event may have any state, since the mailbox can begin partway through a journey.
pub spec fn state_after(events: [Event]) -> State? {
  claim (result is none) == events.is_empty()

  last = try events.last()
  before = state_after(events[..events.size - 1]) else return last.state
  if can_change(before, last.state) { last.state } else { before }
}

spec fn forbidden_by(earlier: [Event], event: Event) -> State? {
  before = try state_after(earlier)
  if can_change(before, event.state) { none } else { before }
}

// Progress is the first event, a scan in transit, or a change to any state but delayed. This
// repeats `is_progress` on purpose, so that a slip there can't change the claims too.
pub spec fn made_progress(events: [Event], at: Int) -> Bool {
  event = events.get(at) else return false
  before = state_after(events[..at]) else return true
  can_change(before, event.state) and match event.state {
    :in_transit => true
    :delayed => false
    else => event.state != before
  }
}

spec fn is_last_progress(events: [Event], end: Int, time: Moment) -> Bool {
  any at in 0..min(end, events.size) {
    made_progress(events, at)
      and events[at].time == time
      and every later in at + 1..end { not made_progress(events, later) }
  }
}

// Carriers keep sending delay notices and reminders about a parcel that's going nowhere.
fn is_progress(from: State, to: State) -> Bool {
  to == :in_transit or (to != from and to != :delayed)
}

pub fn replay(events: [Event]) -> Journey {
  require not events.is_empty()

  // Every event is shown, and it's flagged exactly when the state at its time forbids it.
  claim result.steps.size == events.size
  claim every at, step in result.steps {
    step.event == events[at] and step.flagged_in == forbidden_by(events[..at], events[at])
  }

  claim every at, step in result.steps { step.is_progress == made_progress(events, at) }
  claim state_after(events) == result.state

  // Finishing is a journey's last progress.
  claim (result.finished_at is not none) == (result.state is :delivered | :returned)
  claim if result.finished_at is some(time) { is_last_progress(events, events.size, time) }

  // Neither the state nor the time that it finished comes from a flagged event.
  claim any step in result.steps { step.flagged_in is none and step.event.state == result.state }
  claim if result.finished_at is some(time) {
    any step in result.steps { step.flagged_in is none and step.event.time == time }
  }

  // Once a parcel has been delivered or returned, nothing undoes that.
  claim every step in result.steps {
    if step.flagged_in is none and step.event.state is :delivered | :returned {
      result.state == step.event.state
    }
  }

  var steps: List<Step> = [Step { event: events[0], flagged_in: none, is_progress: true }]
  var state = events[0].state, last_progress = events[0].time
  for at in 1..events.size {
    invariant steps.size == at and state_after(events[..at]) == state

    // So at the end, it's the last progress of the whole timeline.
    invariant is_last_progress(events, at, last_progress)

    event = events[at]
    if can_change(state, event.state) {
      has_moved = is_progress(state, event.state)
      steps.push(Step { event, flagged_in: none, is_progress: has_moved })
      if has_moved { last_progress = event.time }
      state = event.state
    } else {
      steps.push(Step { event, flagged_in: state, is_progress: false })
    }
  }

  Journey { steps, state, finished_at: if state.is_final() { last_progress } else { none } }
}
