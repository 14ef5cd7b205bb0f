// How long a parcel has waited, and which list that puts it on.
import ./journey { made_progress, replay, state_after }
import ./merger { Parcel }
import ./states { State }
import ./tellings { Tellings }
import ./timeline { Timeline }

// What a parcel's wait runs from.
pub type Wait = last_moved(Moment) | shipped(Moment)

pub fn Wait.start(self) -> Moment {
  match self {
    :last_moved(time) | :shipped(time) => time
  }
}

// `shipped` is none for a parcel that isn't in the file.
pub fn of(parcel: Parcel, shipped: Moment?, tellings: Tellings) -> Wait {
  moved = last_move(parcel, tellings)

  // A delay is only progress if it's the first event, and even then it doesn't restart the wait.
  is_only_late =
    parcel.journey.steps.all(step => not step.is_progress or step.event.state == :delayed)
  if is_only_late and shipped is some(time) and time < moved { return :shipped(time) }
  :last_moved(moved)
}

fn last_move(parcel: Parcel, tellings: Tellings) -> Moment {
  require not parcel.journey.steps.is_empty()

  spec steps = parcel.journey.steps
  claim any at in 0..steps.size {
    steps[at].event.time == result
      and (at == 0 or is_move(parcel, at, tellings))
      and every later in at + 1..steps.size { not is_move(parcel, later, tellings) }
  }

  for at in reverse 1..parcel.journey.steps.size {
    step = parcel.journey.steps[at]
    if step.is_progress and not was_reminder(parcel, at, tellings) { return step.event.time }
  }

  parcel.journey.steps[0].event.time  // The first event is always progress.
}

// Says whether a step was only a repeat until a backdated delay notice made it a change of state.
fn was_reminder(parcel: Parcel, at: Int, tellings: Tellings) -> Bool {
  claim result == only_repeats(parcel, at, tellings)

  step = parcel.journey.steps[at]
  if step.event.state is not :out_for_delivery | :delivery_failed | :ready_for_pickup {
    return false
  }

  for earlier in reverse parcel.journey.steps[..at] {
    if earlier.flagged_in is not none { continue }
    if earlier.event.state != :delayed { return earlier.event.state == step.event.state }
    if not tellings.came_before(parcel.update(step), parcel.update(earlier)) { return false }
  }

  false
}

// The lists that a parcel can be on.
pub type Standing = stuck | delivered | returned | on_the_way

// `state` is none for a parcel with no news.
pub fn Wait.standing(self, state: State?, now: Moment, stuck_after: Duration) -> Standing {
  claim (result == :delivered) == (state == :delivered)
  claim (result == :returned) == (state == :returned)
  claim (result == :stuck)
    == (state is not some(:delivered | :returned) and now - @start() >= stuck_after)

  if state == :delivered { return :delivered }
  if state == :returned { return :returned }
  if now - @start() >= stuck_after { :stuck } else { :on_the_way }
}

spec fn parcel_of(number: Str, timeline: Timeline) -> Parcel {
  require not timeline.events.is_empty()

  Parcel { number, journey: replay(timeline.events) }
}

// The step has the state of an earlier one, and only delays that were told later are between them.
spec fn only_repeats(parcel: Parcel, at: Int, tellings: Tellings) -> Bool {
  steps = parcel.journey.steps
  step = steps.get(at) else return false
  step.event.state is :out_for_delivery | :delivery_failed | :ready_for_pickup
    and any before in 0..at {
      steps[before].flagged_in is none
        and steps[before].event.state == step.event.state
        and every between in before + 1..at {
          steps[between].flagged_in is not none
            or (steps[between].event.state == :delayed
              and tellings.came_before(parcel.update(step), parcel.update(steps[between])))
        }
    }
}

spec fn is_move(parcel: Parcel, at: Int, tellings: Tellings) -> Bool {
  parcel.journey.steps.get(at)?.is_progress == true and not only_repeats(parcel, at, tellings)
}

// The whole rule, from a parcel's timeline to its list.
pub proof fn stuck_means_no_recent_progress(
  number: Str,
  timeline: Timeline,
  shipped: Moment?,
  tellings: Tellings,
  now: Moment,
  limit: Duration,
) {
  require not timeline.events.is_empty()

  spec events = timeline.events
  spec parcel = parcel_of(number, timeline)
  spec has_stopped = every at, event in events {
    if made_progress(events, at) and not only_repeats(parcel, at, tellings) {
      now - event.time >= limit
    }
  }

  spec is_only_late = events[0].state == :delayed
    and every at in 1..events.size { not made_progress(events, at) }
  claim (of(parcel, shipped, tellings).standing(parcel.journey.state, now, limit) == :stuck)
    == (state_after(events) is not some(:delivered | :returned)
      and (has_stopped or (is_only_late and shipped is some(time) and now - time >= limit)))
}

// A carrier can't keep a parcel off the stuck list by apologizing for it, even in its first email.
pub proof fn delay_notices_hide_nothing(
  number: Str,
  timeline: Timeline,
  shipped: Moment?,
  tellings: Tellings,
  now: Moment,
  limit: Duration,
) {
  require not timeline.events.is_empty()
  require timeline.events.any(event => now - event.time >= limit)
    or (shipped is some(time) and now - time >= limit)
  require timeline.events.all(event => now - event.time >= limit or event.state == :delayed)

  spec parcel = parcel_of(number, timeline)
  claim of(parcel, shipped, tellings).standing(parcel.journey.state, now, limit) != :on_the_way
}

// The owner isn't sent to chase a parcel that has arrived, or that was just seen moving.
pub proof fn no_false_alarm(
  number: Str,
  timeline: Timeline,
  shipped: Moment?,
  tellings: Tellings,
  now: Moment,
  limit: Duration,
) {
  require not timeline.events.is_empty()

  spec parcel = parcel_of(number, timeline)
  claim every step in parcel.journey.steps {
    is_moving = step.event.state == :in_transit and now - step.event.time < limit
    if step.flagged_in is none and (step.event.state is :delivered | :returned or is_moving) {
      of(parcel, shipped, tellings).standing(parcel.journey.state, now, limit) != :stuck
    }
  }
}
