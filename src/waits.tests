import ./helpers { day }
import ./timeline { Event }

// The parcel has one event a day, from day 0.
fn wait_of(states: [State], shipped: Moment? = none) -> Wait {
  events =
    List.filled_by(states.size, at => Event { time: day(at), state: states[at], email: at + 1 })
  of(Parcel { number: "11111111", journey: replay(events) }, shipped, Tellings())
}

test "a parcel is stuck from the moment that its time is up" {
  state: State = each(:label_created, :in_transit, :returning)
  expect wait_of([state]).standing(state, day(5) - 1s, 120h) == :on_the_way
  expect wait_of([state]).standing(state, day(5), 120h) == :stuck
}

test "a parcel that has arrived is never stuck" {
  expect wait_of([:delivered]).standing(:delivered, day(9999), 120h) == :delivered
  expect wait_of([:returned]).standing(:returned, day(9999), 120h) == :returned
}

test "a parcel that's only late waits from when it was shipped, if that came first" {
  states: List<State> = [:delayed, each(:delayed, :accepted, :label_created)]
  expect wait_of(states, day(0) - 1s) == :shipped(day(0) - 1s)
  expect wait_of(states, each(none, day(0), day(1))) == :last_moved(day(0))
}

test "progress other than a delay ends the wait from shipping, even if a delay follows" {
  expect wait_of([:label_created, :delayed], day(-9)) == :last_moved(day(0))
  expect wait_of([:delayed, :in_transit, :delayed], day(-9)) == :last_moved(day(1))
}
