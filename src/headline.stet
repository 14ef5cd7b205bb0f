// Picks the one state that an email announces. It may name several, as in "picked up and on its
// way", or in a progress bar that shows every step up to "Delivered" from the first day.
import ./states { State }

pub type Headline = state(State) | unclear | nothing

pub fn choose(subject: State?, body: [State]) -> Headline {
  // An email that names any other state means "delivered" only if its subject says so too.
  claim if result == :state(:delivered) {
    (subject == :delivered and (body.is_empty() or body.has(:delivered)))
      or (not body.is_empty() and every state in body { state == :delivered })
  }

  // The state is one that the email names, and an email that names one isn't passed over.
  claim if result is :state(chosen) { subject == chosen or body.has(chosen) }
  claim (result == :nothing) == (subject is none and body.is_empty())

  if subject is some(state) and body.has(state) { return :state(state) }
  var furthest = body.max_by(state => Int(state)) else subject else return :nothing
  if subject is some(state) and Int(state) > Int(furthest) { furthest = state }
  if furthest == :delivered and body.any(state => state != :delivered) { return :unclear }
  :state(furthest)
}

test "the subject picks among the body's states" {
  expect choose(:in_transit, [:accepted, :in_transit, :delivered]) == :state(:in_transit)
  expect choose(:delivered, [:accepted, :in_transit, :delivered]) == :state(:delivered)
}

test "the furthest state wins if the subject picks none" {
  expect choose(none, [:in_transit, :accepted]) == :state(:in_transit)
  expect choose(:out_for_delivery, [:accepted]) == :state(:out_for_delivery)
  expect choose(:in_transit, [:delivered]) == :state(:delivered)
  expect choose(:delivered, []) == :state(:delivered)
}

test "a delivery that's contradicted is unclear" {
  expect choose(none, [:accepted, :in_transit, :delivered]) == :unclear
  expect choose(:delivered, [:delivery_failed]) == :unclear
}
