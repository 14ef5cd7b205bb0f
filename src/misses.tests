// What should have happened, and didn't.
import ./helpers { says }

const missed: List<Text> = [
  "should have been",
  "was supposed to have been",
  "was due to have been",
  "was meant to have been",
  "ought to have been",
  "has yet to have been",
  "was to have been",
  "was planned to have been",
  "was due yesterday to have been",
  "ought really to have already been",
  "was supposed\nto have been",
  "was meant to have been picked up and",
]

test "what was only meant to happen is no event, under any subject" {
  what = each("delivered", "left at the front door", "returned to sender", "out for delivery")
  when = each("", " yesterday", " on January 5 at 10:00")
  subject = "Parcel 11111111{each("", " is delayed", " is on its way")}"
  expect says("It {each(missed)} {what}{when}.", subject) == says("", subject)
}

test "the time of a missed delivery doesn't go to what did happen" {
  apology = "It {each(missed[1..])} delivered {each("yesterday", "on Monday, January 4 at 10:00")}"
  report = each("it is in transit", "it was delivered on January 5 at 18:00")
  expect says("{apology}, but {report}.", "Parcel 11111111") == says(report, "Parcel 11111111")
}

test "a subject alone doesn't deliver a parcel whose delivery was missed" {
  apology = each("It {each(missed)} delivered yesterday.", "We were meant to have delivered it.")
  expect says(apology, "Re: Delivered: parcel 11111111") == [`unclear("11111111")`]
}

test "a delivery that was late, or is only worded like a missed one, is still a delivery" {
  body = each(
    "It was supposed to have been delivered yesterday. It has now been delivered.",
    "It was due to have been delivered yesterday, but has now been delivered.",
    "It was due to have been delivered yesterday and has now been delivered.",
    "The parcel that was meant to have arrived earlier was delivered.",
    "Due to the rain it has been delivered to a neighbor.",
    "It is confirmed to have been delivered.",
    "It was delivered. If it should have been delivered elsewhere, call us.",
  )
  expect says(body, "Parcel 11111111{each("", " delivered")}") == ["11111111 delivered 06 12:00"]
  expect says(
    "Call us if it was meant to have been delivered elsewhere.",
    "Parcel 11111111 delivered",
  ) == ["11111111 delivered 06 12:00"]
}
