// Every parcel's timeline, by its tracking number.
import ./states { State }
import ./timeline { Event, Timeline }

pub type Ledger { pub readonly timelines: Map<Text, Timeline> }
  claim every _, timeline in @timelines { not timeline.events.is_empty() }

pub spec fn Ledger.holds(self, parcel: Str, event: Event) -> Bool {
  @timelines.get(parcel) is some(timeline) and timeline.events.has(event)
}

// The parcel has an event with this state and time, from whichever email.
pub spec fn Ledger.knows(self, parcel: Str, state: State, time: Moment) -> Bool {
  @timelines.get(parcel) is some(timeline)
    and timeline.events.any(known => known.state == state and known.time == time)
}

pub fn Ledger.new() -> Ledger {
  claim result.timelines.is_empty()

  Ledger { timelines: Map() }
}

pub fn Ledger.record(edit self, parcel: Str, event: Event) {
  // The parcel gets the event, unless it's a repeat. Nothing else is added, and nothing is lost.
  claim @knows(parcel, event.state, event.time)
  claim every number: Text {
    every known: Event {
      @holds(number, known)
        == ((old self).holds(number, known)
          or (number == parcel
            and known == event
            and not (old self).knows(parcel, event.state, event.time)))
    }
  }

  claim every other: Text {
    other == parcel or @timelines.get(other) == (old @timelines).get(other)
  }

  @timelines.get_or_insert(parcel, Timeline.new()).add(event)
}

test "the same event is recorded once for each parcel" {
  var ledger = Ledger()
  for email, parcel in ["A", "B", "A"] {
    ledger.record(parcel, Event { time: Moment.epoch(), state: :accepted, email: email + 1 })
  }

  expect ledger.timelines.map((parcel, timeline) => (parcel, timeline.events.size))
    == [("A", 1), ("B", 1)]
}
