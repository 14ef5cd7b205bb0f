// How long a parcel has waited, and which list that puts it on.
import ./journey { Journey, made_progress, replay, state_after }
import ./states { State }
import ./timeline { Timeline }

// What a parcel's wait runs from.
pub type Wait = last_moved(Moment) | shipped(Moment)

pub fn Wait.start(self) -> Moment {
  match self {
    :last_moved(time) | :shipped(time) => time
  }
}

// `shipped` is none for a parcel that isn't in the file.
pub fn of(journey: Journey, shipped: Moment?) -> Wait {
  // A delay is only progress if it's the first event, and even then it doesn't restart the wait.
  is_only_late = journey.steps.all(step => not step.is_progress or step.event.state == :delayed)
  if is_only_late and shipped is some(time) and time < journey.last_progress {
    return :shipped(time)
  }

  :last_moved(journey.last_progress)
}

// The lists that a parcel can be on.
pub type Standing = stuck | delivered | returned | on_the_way

// `state` is none for a parcel with no news.
pub fn Wait.standing(self, state: State?, now: Moment, stuck_after: Duration) -> Standing {
  claim (result == :delivered) == (state == :delivered)
  claim (result == :returned) == (state == :returned)
  claim (result == :stuck)
    == (state is not some(:delivered | :returned) and now - @start() >= stuck_after)

  if state == :delivered { return :delivered }
  if state == :returned { return :returned }
  if now - @start() >= stuck_after { :stuck } else { :on_the_way }
}

spec fn list_of(timeline: Timeline, shipped: Moment?, now: Moment, limit: Duration) -> Standing {
  require not timeline.events.is_empty()

  journey = replay(timeline.events)
  of(journey, shipped).standing(journey.state, now, limit)
}

// The whole rule, from a parcel's timeline to its list.
pub proof fn stuck_means_no_recent_progress(
  timeline: Timeline,
  shipped: Moment?,
  now: Moment,
  limit: Duration,
) {
  require not timeline.events.is_empty()

  spec events = timeline.events
  spec has_stopped = every at, event in events {
    if made_progress(events, at) { now - event.time >= limit }
  }

  spec is_only_late = events[0].state == :delayed
    and every at in 1..events.size { not made_progress(events, at) }
  claim (list_of(timeline, shipped, now, limit) == :stuck)
    == (state_after(events) is not some(:delivered | :returned)
      and (has_stopped or (is_only_late and shipped is some(time) and now - time >= limit)))
}

// A carrier can't keep a parcel off the stuck list by apologizing for it, even in its first email.
pub proof fn delay_notices_hide_nothing(
  timeline: Timeline,
  shipped: Moment?,
  now: Moment,
  limit: Duration,
) {
  require not timeline.events.is_empty()
  require timeline.events.any(event => now - event.time >= limit)
    or (shipped is some(time) and now - time >= limit)
  require timeline.events.all(event => now - event.time >= limit or event.state == :delayed)

  claim list_of(timeline, shipped, now, limit) != :on_the_way
}

// The owner isn't sent to chase a parcel that has arrived, or that was just seen moving.
pub proof fn no_false_alarm(timeline: Timeline, shipped: Moment?, now: Moment, limit: Duration) {
  require not timeline.events.is_empty()

  claim every step in replay(timeline.events).steps {
    is_moving = step.event.state == :in_transit and now - step.event.time < limit
    if step.flagged_in is none and (step.event.state is :delivered | :returned or is_moving) {
      list_of(timeline, shipped, now, limit) != :stuck
    }
  }
}
