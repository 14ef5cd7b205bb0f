import zone { Zone }
import ./event_times { Postmark }
import ./helpers { built_in_terms }
import ./statements

fn facts(text: Str) -> List<State> {
  local = Zone.new_utc()
  statements.read(text, built_in_terms(), Postmark { sent: Moment.epoch(), offset: none, local })
    .flat_map(statement => statement.statuses.map(status => status.state))
}

test "a journey doesn't end at the carrier's own door" {
  place = each("the depot", "our local hub", "the post office")
  expect facts("It {each("was delivered", "was returned", "is being returned")} to {place}.")
    .is_empty()
  expect facts("It was returned to the sender.") == [:returned]
}

test "a journey doesn't end at a sorting center" {
  expect facts("It was delivered to the sorting center.").is_empty()
}

test "a journey doesn't end anywhere that the carrier still has the parcel" {
  place = each(
    "delivery office",
    "sorting {each("office", "centre")}",
    "distribution center",
    "mail centre",
    "delivery partner",
    "service point",
    "UPS Access Point",
    "pickup point",
    "parcel shop",
    "parcel depot",
  )
  named = "{each("the", "our Leeds", "your local")} {place}"
  expect facts("It was {each("delivered", "returned")} to {named}.").is_empty()
}

test "a delivery to one of the customer's places ends the journey" {
  place = each(
    "your office",
    "the shopping centre",
    "the front desk",
    "our customer",
    "a parcel locker",
    "the shop",
  )
  expect facts("It was delivered to {place}.") == [:delivered]
}
