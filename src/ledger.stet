// Every parcel's timeline, by its tracking number.
import ./timeline { Event, Timeline }

pub type Ledger { pub readonly timelines: Map<Text, Timeline> }
  claim every _, timeline in @timelines { not timeline.events.is_empty() }

pub fn Ledger.new() -> Ledger { Ledger { timelines: Map() } }

pub fn Ledger.record(edit self, parcel: Str, event: Event) {
  // The parcel gets the event and keeps those that it had, and no other parcel is touched.
  claim @timelines.get(parcel) is some(timeline)
    and timeline.events.any(known => known.time == event.time and known.state == event.state)
  claim if (old @timelines).get(parcel) is some(before) {
    every known in before.events { @timelines[parcel].events.has(known) }
  }

  claim every other: Text {
    other == parcel or @timelines.get(other) == (old @timelines).get(other)
  }

  @timelines.get_or_insert(parcel, Timeline.new()).add(event)
}

test "the same event is recorded once for each parcel" {
  var ledger = Ledger()
  for email, parcel in ["A", "B", "A"] {
    ledger.record(parcel, Event { time: Moment.epoch(), state: :accepted, email: email + 1 })
  }

  expect ledger.timelines.map((parcel, timeline) => (parcel, timeline.events.size))
    == [("A", 1), ("B", 1)]
}
