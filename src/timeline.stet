// One parcel's events, in the order that they happened.
import ./states { State }

pub data Event {
  time: Moment,
  state: State,
  email: Int,  // The position in the mailbox of the email that reported it, from 1.
}

pub type Timeline { pub readonly events: List<Event> = [] }
  // Events are ordered by time, and ties by their order in the mailbox.
  claim every later in 0..@events.size {
    every earlier in 0..later { is_in_order(@events[earlier], @events[later]) }
  }
  // No two have the same state and time.
  claim every later in 0..@events.size {
    every earlier in 0..later { not is_repeat(@events[earlier], @events[later]) }
  }

spec fn is_in_order(first: Event, second: Event) -> Bool {
  first.time < second.time or (first.time == second.time and first.email <= second.email)
}

spec fn is_repeat(a: Event, b: Event) -> Bool { a.state == b.state and a.time == b.time }

pub fn Timeline.new() -> Timeline {
  claim result.events.is_empty()

  Timeline {}
}

// Puts the event at its time, unless the timeline has it already.
pub fn Timeline.add(edit self, event: Event) {
  // A repeat changes nothing. Any other event is added, and no event is lost or made up.
  claim if (old @events).any(known => is_repeat(known, event)) {
    @events == old @events
  } else {
    @events.size == old @events.size + 1 and @events.has(event)
  }

  claim every known in old @events { @events.has(known) }
  claim every known in @events { known == event or (old @events).has(known) }

  if @events.any(known => known.time == event.time and known.state == event.state) { return }

  place = @events.partition_point(known => {
    known.time < event.time or (known.time == event.time and known.email <= event.email)
  })

  @events.insert(place, event)
}
