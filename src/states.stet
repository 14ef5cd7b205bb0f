// The states that all carriers have in common, and which of them may follow which.

// These are in the order of a journey, so a later one is further along.
pub table State    | label: Str {
  label_created    | "label created"
  accepted         | "accepted"
  in_transit       | "in transit"
  delayed          | "delayed"
  out_for_delivery | "out for delivery"
  delivery_failed  | "delivery failed"
  ready_for_pickup | "ready for pickup"
  delivered        | "delivered"
  returning        | "returning"
  returned         | "returned"
}

pub fn State.is_final(self) -> Bool { self is :delivered | :returned }

// Emails go missing, so a parcel may skip ahead. While the carrier has it, it may also go back and
// forth, as when it returns to the depot after a failed delivery.
pub table can_change(from: State, to: State) -> Bool {
  :delivered     | :delivered              => true
  :delivered     | _                       => false
  :returned      | :returned               => true
  :returned      | _                       => false
  :returning     | :returning or :returned => true
  :returning     | _                       => false
  :label_created | _                       => true
  _              | :label_created          => false
  :accepted      | _                       => true
  _              | :accepted               => false
  _              | _                       => true
}

// README.md's rule: a parcel never goes back a stage, and a delivery is the end.
claim every from: State {
  every to: State {
    can_change(from, to) == (stage(from) <= stage(to) and (from != :delivered or to == :delivered))
  }
}

spec fn stage(state: State) -> Int {
  match state {
    :label_created => 0
    :accepted => 1
    :in_transit | :delayed | :out_for_delivery | :delivery_failed | :ready_for_pickup => 2
    :delivered => 3
    :returning => 4
    :returned => 5
  }
}

// Hearing the same state again is never a contradiction.
claim every state: State { can_change(state, state) }

// Nothing leaves a final state.
claim every to: State { can_change(:delivered, to) == (to == :delivered) }
claim every to: State { can_change(:returned, to) == (to == :returned) }

// A parcel that comes back to the shop doesn't count as delivered.
claim not can_change(:returning, :delivered)

// No parcel is trapped short of an end.
claim every from: State { from.is_final() or can_change(from, :returned) }

test "a parcel may skip ahead, or go back to the depot" {
  expect can_change(:label_created, :delivered)
  expect can_change(:out_for_delivery, :in_transit)
  expect can_change(:delivery_failed, :out_for_delivery)
  expect can_change(:ready_for_pickup, :returning)
}

test "a journey doesn't start again" {
  expect not can_change(:delivered, :in_transit)
  expect not can_change(:in_transit, :accepted)
  expect not can_change(:accepted, :label_created)
  expect not can_change(:returning, :out_for_delivery)
}
