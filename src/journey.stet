// Runs a parcel's timeline through the state machine. It starts from the first event each time,
// because an event that arrives late can change which of the later ones make sense.
import ./states { State, can_change }
import ./timeline { Event, Timeline }

pub data Step {
  event: Event,
  flagged_in: State?,  // If the event wasn't applied, the state that forbade it.
  is_progress: Bool,
}

pub data Journey { steps: List<Step>, state: State, last_progress: Moment }

// The first event may have any state, since the mailbox can begin partway through a journey.
spec fn state_after(events: [Event]) -> State? {
  claim (result is none) == events.is_empty()

  last = try events.last()
  before = state_after(events[..events.size - 1]) else return last.state
  if can_change(before, last.state) { last.state } else { before }
}

spec fn forbidden_by(earlier: [Event], event: Event) -> State? {
  before = try state_after(earlier)
  if can_change(before, event.state) { none } else { before }
}

// Progress is the first event, a scan in transit, or a change to any state but delayed. This
// repeats `is_progress` on purpose, so that a slip there can't change the claims too.
spec fn made_progress(events: [Event], at: Int) -> Bool {
  event = events.get(at) else return false
  before = state_after(events[..at]) else return true
  can_change(before, event.state) and match event.state {
    :in_transit => true
    :delayed => false
    else => event.state != before
  }
}

spec fn is_last_progress(events: [Event], end: Int, time: Moment) -> Bool {
  any at in 0..min(end, events.size) {
    made_progress(events, at)
      and events[at].time == time
      and every later in at + 1..end { not made_progress(events, later) }
  }
}

// Carriers keep sending delay notices and reminders about a parcel that's going nowhere.
fn is_progress(from: State, to: State) -> Bool {
  to == :in_transit or (to != from and to != :delayed)
}

pub fn replay(events: [Event]) -> Journey {
  require not events.is_empty()

  // Every event is shown, and it's flagged exactly when the state at its time forbids it.
  claim result.steps.size == events.size
  claim every at, step in result.steps {
    step.event == events[at] and step.flagged_in == forbidden_by(events[..at], events[at])
  }

  claim every at, step in result.steps { step.is_progress == made_progress(events, at) }
  claim state_after(events) == result.state
  claim is_last_progress(events, events.size, result.last_progress)

  // Neither the state nor the time of the last progress comes from a flagged event.
  claim any step in result.steps { step.flagged_in is none and step.event.state == result.state }
  claim any step in result.steps {
    step.flagged_in is none and step.event.time == result.last_progress
  }

  // Once a parcel has been delivered or returned, nothing undoes that.
  claim every step in result.steps {
    if step.flagged_in is none and step.event.state is :delivered | :returned {
      result.state == step.event.state
    }
  }

  var steps: List<Step> = [Step { event: events[0], flagged_in: none, is_progress: true }]
  var state = events[0].state, last_progress = events[0].time
  for at in 1..events.size {
    invariant steps.size == at and state_after(events[..at]) == state

    // So at the end, it's the last progress of the whole timeline.
    invariant is_last_progress(events, at, last_progress)

    event = events[at]
    if can_change(state, event.state) {
      has_moved = is_progress(state, event.state)
      steps.push(Step { event, flagged_in: none, is_progress: has_moved })
      if has_moved { last_progress = event.time }
      state = event.state
    } else {
      steps.push(Step { event, flagged_in: state, is_progress: false })
    }
  }

  Journey { steps, state, last_progress }
}

// The lists that a parcel can be on.
pub type Standing = stuck | delivered | returned | on_the_way

pub fn Journey.standing(self, now: Moment, stuck_after: Duration) -> Standing {
  claim (result == :delivered) == (@state == :delivered)
  claim (result == :returned) == (@state == :returned)
  claim (result == :stuck)
    == (@state is not :delivered | :returned and now - @last_progress >= stuck_after)

  if @state == :delivered { return :delivered }
  if @state == :returned { return :returned }
  if now - @last_progress >= stuck_after { :stuck } else { :on_the_way }
}

// The whole rule, from a parcel's timeline to its list.
pub proof fn stuck_means_no_recent_progress(timeline: Timeline, now: Moment, limit: Duration) {
  require not timeline.events.is_empty()

  spec events = timeline.events
  claim (replay(events).standing(now, limit) == :stuck)
    == (state_after(events) is not some(:delivered | :returned) and every at, event in events {
      if made_progress(events, at) { now - event.time >= limit }
    })
}

// A carrier can't keep a parcel off the stuck list by apologizing for it.
pub proof fn delay_notices_hide_nothing(timeline: Timeline, now: Moment, limit: Duration) {
  require timeline.events.any(event => now - event.time >= limit)
  require timeline.events.all(event => now - event.time >= limit or event.state == :delayed)

  claim replay(timeline.events).standing(now, limit) != :on_the_way
}

// The owner isn't sent to chase a parcel that has arrived, or that was just seen moving.
pub proof fn no_false_alarm(timeline: Timeline, now: Moment, limit: Duration) {
  require not timeline.events.is_empty()

  claim every step in replay(timeline.events).steps {
    is_moving = step.event.state == :in_transit and now - step.event.time < limit
    if step.flagged_in is none and (step.event.state is :delivered | :returned or is_moving) {
      replay(timeline.events).standing(now, limit) != :stuck
    }
  }
}
