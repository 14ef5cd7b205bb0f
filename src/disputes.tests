// A subject that says delivered, over a body that takes the delivery back.
import ./helpers { email_with, says, summary }

// Each is about the parcel whose name replaces the #.
const plain_denials: List<Text> = [
  "# has not been delivered.",
  "# still hasn’t been delivered!",
  "# was never actually delivered to my house",
  "# has not, sadly, been delivered.",
  "# has not been picked up or delivered.",
  "# has yet to be delivered.",
  "# is undelivered.",
  "# could not be delivered.",
  "# won't be delivered today.",
  "# - NOT DELIVERED",
  "# | Delivered: no",
  "# never arrived.",
  "I have not received #.",
  "You didn't deliver #.",
  "# was not delivered, so where is it?",
  "Sorry if I'm wrong, but # was not delivered.",
  "When I got home, # had not been delivered.",
  "# shows as delivered but it wasn't.",
]

test "a subject doesn't deliver a parcel that the body says wasn't delivered" {
  denial = each(plain_denials).replace("#", each("my parcel", "parcel 11111111"))
  rest = each("", "> Your parcel was delivered.", "Date: Jan 5 10:00", "Jan 4 10:00 In transit")
  subject = each("Re: Delivered: parcel 11111111", "Parcel 11111111 delivered Jan 5 10:00")
  expect says("{denial}\n\n{rest}", subject) == [`unclear("11111111")`]
}

test "a denial disputes the subject even if it names no parcel, or is in only one version of the body" {
  denial = each(
    "Nothing was delivered.",
    "No parcel has been delivered.",
    "Two packages were not delivered today.",
    "Not delivered",
  )
  bodies: List<Text> = each([denial], ["", denial], [denial, "Parcel 11111111"])
  expect summary(email_with("Parcel 11111111 delivered", bodies)) == [`unclear("11111111")`]
}

test "a subject still delivers the parcels that the body doesn't deny" {
  denial = each(plain_denials + ["# - delivery failed"]).replace("#", "parcel 22222222")
  body = each(denial, "Parcel 11111111 was delivered but {denial}")
  lines = says(body, subject: "Delivered: parcels 11111111 and 22222222")
  expect Set.of(lines).keys() == ["11111111 delivered 06 12:00", `unclear("22222222")`]
}

test "a denial with no number disputes every parcel that the subject delivers" {
  (subject, list) = each(
    ("Delivered: parcels 11111111 and 22222222", ""),
    ("Delivered", "Parcel 11111111\nParcel 22222222"),
  )
  denial = "My parcels have not been delivered yet."
  expect says(each("{denial}\n{list}", "{list}\n{denial}"), subject)
    == [`unclear("11111111")`, `unclear("22222222")`]
}

test "a delivery with a time outweighs a denial, but only its own parcel's" {
  denial = each(plain_denials).replace("#", "parcel 11111111")
  delivery =
    each("It was delivered on Jan 5 at 10:00.", "Delivered\nJan 5 10:00\nIn transit\nJan 4 10:00")
  subject = "Parcel 11111111 delivered"
  expect says("{denial}\n\n{delivery}", subject).has("11111111 delivered 05 10:00")
  expect says("{denial}\n\nParcel 22222222 was delivered on Jan 5 at 10:00.", subject)
    == ["22222222 delivered 05 10:00", `unclear("11111111")`]
}

test "a condition, a question, a policy or a denial of something else doesn't dispute a delivery" {
  body = each(
    "If it wasn't delivered, call us.",
    "If you were out, it was not delivered.",
    "Call us {each("if", "in case", "when", "in the event that")} it has not been delivered.",
    "Should it not be delivered, call us.",
    "A parcel is not delivered unless someone signs.",
    "Not delivered?",
    "Was it not delivered, or damaged? Call us.",
    "It may not have been delivered to you in person.",
    "Parcels not delivered within 7 days are refunded.",
    "Replies to this address will not be delivered.",
    "We do not deliver on Sundays.",
    "We have not received your review.",
    "Do not reply - your parcel was delivered.",
    "It was not signed but was delivered.",
    "No signature was needed when it was delivered.",
    "See https://x.example/not-delivered",
  )
  expect says(body, subject: "Delivered: parcel 11111111") == ["11111111 delivered 06 12:00"]
}

test "a digest's subject doesn't make a parcel with another status unclear" {
  rows = "Parcel 11111111 delivered\nParcel 22222222 in transit, not delivered yet"
  expect says("1 parcel was not delivered.\n{rows}", subject: "1 parcel delivered")
    == ["11111111 delivered 06 12:00", "22222222 in_transit 06 12:00"]
}

test "a subject alone doesn't deliver a parcel that only reached a depot" {
  depot = "We delivered{each("", " it", " it back")}{each("", " on January 5")} to our depot."
  subject = "Parcel 11111111 delivered{each("", " on Jan 5 at 10:00")}"
  expect says(depot, subject) == [`unclear("11111111")`]
  expect says("Jan 4 10:00 Departed\n{depot}", subject)
    == ["11111111 in_transit 04 10:00", `unclear("11111111")`]
}

test "a subject doesn't deliver a parcel at a depot, even if the body delivers another" {
  body = "Parcel 11111111 was delivered.\nParcel 22222222 was delivered today to our depot."
  expect Set.of(says(body, "Delivered: parcels 11111111 and 22222222")).keys()
    == ["11111111 delivered 06 12:00", `unclear("22222222")`]
  expect says(body, "1 parcel delivered")
    == ["11111111 delivered 06 12:00", `no_status("22222222")`]
}

test "a subject delivers a parcel that went on from the depot, or only might have gone there" {
  body = each(
    "It was delivered to our depot on January 4. It was delivered today.",
    "If you're out, it is delivered to our depot.",
    "Heavy parcels are delivered to our depot.",
  )
  expect says(body, "Parcel 11111111 delivered") == ["11111111 delivered 06 12:00"]
}

test "a denial leaves a parcel no event, even if a shortfall alone would keep its others" {
  short = "Parcel 11111111 departed on Jan 4 at 10:00.\nParcel 11111111 should have been delivered."
  (other, news): (Str, List<Text>) =
    each(("", []), ("Parcel 22222222 is in transit.", ["22222222 in_transit 06 12:00"]))
  subject = "Parcel 11111111 delivered"
  unclear: List<Text> = [`unclear("11111111")`]
  expect says("{short}\n{other}", subject).has("11111111 in_transit 04 10:00")
  expect says("{short}\nParcel 11111111 was not delivered.\n{other}", subject) == news + unclear
}

test "a shortfall keeps a denial from taking away the subject's return, except in a digest" {
  subject = "Parcel 11111111 delivered Jan 4 10:00, returned to sender Jan 5 10:00"
  denial = "Parcel 11111111 was not delivered."
  both = "{denial}\nParcel 11111111 should have been delivered."
  expect says(denial, subject) == [`unclear("11111111")`]
  expect says(both, subject) == ["11111111 returned 05 10:00", `unclear("11111111")`]
  expect says("{both}\nParcel 22222222 is in transit.", subject)
    == ["22222222 in_transit 06 12:00", `unclear("11111111")`]
}
