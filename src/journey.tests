import ./helpers { day }

// Replays one event a day, from day 0.
fn journey_of(states: [State]) -> Journey {
  replay(List.filled_by(states.size, at => Event {
    time: day(at),
    state: states[at],
    email: at + 1,
  }))
}

fn Journey.flags(self) -> List<State?> { @steps.map(step => step.flagged_in) }

fn Journey.last_progress(self) -> Moment? {
  @steps.last_where(step => step.is_progress)?.event.time
}

test "leaving delivered for in transit is flagged, and changes nothing" {
  journey = journey_of([:accepted, :delivered, :in_transit])
  expect journey.flags() == [none, none, :delivered]
  expect journey.state == :delivered and journey.finished_at == day(1)
}

test "the events after a flagged one still apply" {
  journey = journey_of([:in_transit, :label_created, :accepted, :out_for_delivery])
  expect journey.flags() == [none, :in_transit, :in_transit, none]
  expect journey.state == :out_for_delivery
}

test "each scan in transit is progress, but delays and reminders aren't" {
  expect journey_of([:in_transit, :in_transit]).last_progress() == day(1)
  expect journey_of([:in_transit, :delayed, :delayed]).last_progress() == day(0)
  expect journey_of([:in_transit, :ready_for_pickup, :ready_for_pickup]).last_progress() == day(1)
  expect journey_of([:delivered, :delivered]).last_progress() == day(0)
}

test "a journey finishes at its first delivery or return, and not before" {
  end: State = each(:delivered, :returned)
  expect journey_of([:in_transit, end, end]).finished_at == day(1)
  expect journey_of([:in_transit, :returning]).finished_at is none
}

test "each step says whether it's progress" {
  journey = journey_of([:delayed, :delayed, :accepted, :in_transit, :delivered, :delivered])
  expect journey.steps.map(step => step.is_progress) == [true, false, false, true, true, false]
}

test "a journey ends the same without its flagged events" (first: State, rest: List<State>) {
  journey = journey_of([first] + rest)
  clean = replay(journey.steps.filter(step => step.flagged_in is none).map(step => step.event))
  expect (clean.state, clean.finished_at) == (journey.state, journey.finished_at)
  expect clean.last_progress() == journey.last_progress()
  expect clean.flags().all(flag => flag is none)
}
