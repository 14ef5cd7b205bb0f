import ./phrases { Phrasebook }
import ./states { State }

fn facts(text: Str) -> List<State> {
  passage = Passage(text)
  facts_among(passage, Phrasebook().find_all(passage)).map(mention => mention.state)
}

test "a delivery that hasn't happened isn't one" {
  expect facts(
    each(
      "Your parcel has not been delivered.",
      "It hasn’t yet been delivered.",
      "Not delivered",
      "No parcel was delivered.",
      "Your parcel will be\ndelivered on Friday.",
      "It will, weather permitting, be delivered.",
      "It's being delivered today.",
      "It may have been delivered.",
      "We'll write once it has been delivered.",
      "If you're out, it is delivered to a neighbor.",
      "It's delivered to a neighbor if you're out.",
      "Was your parcel delivered?",
      "Get your parcels delivered to a locker.",
      "Delivered by Friday",
      "Delivered by 8pm",
      "Delivered in 2 days",
      "Delivered tomorrow",
      "Delivered: No",
      "It has not been picked up or delivered.",
      "We failed to have it delivered.",
      "We want it delivered quickly.",
    )
  ).is_empty()
}

test "a delivery that has happened is one" {
  expect facts(
    each(
      "Your parcel has been delivered.",
      "Delivered by FedEx",
      "Delivered to Ann by courier",
      "On 5 May your parcel was delivered.",
      "Tracking no. 1234567890 was delivered.",
      "You weren't in, so it was delivered to a neighbor.",
      "It was not signed but was delivered.",
      "Do not reply. Delivered! Any questions?",
      "It was delivered, so tell us if it's damaged.",
    )
  ) == [:delivered]
}

test "a hedge leaves the rest of the sentence alone" {
  expect facts("It's in transit and will be delivered on Friday") == [:in_transit]
  expect facts("It could not be delivered and is being returned") == [:delivery_failed, :returning]
  expect facts("It's ready for pickup, and is returned to sender if you don't come")
    == [:ready_for_pickup]
}

test "a journey doesn't end at the carrier's own door" {
  place = each("the depot", "our local hub", "the post office")
  expect facts("It {each("was delivered", "was returned", "is being returned")} to {place}.")
    .is_empty()
  expect facts("It was returned to the sender.") == [:returned]
}
