// Where a parcel was delivered to, or collected from.
import ./helpers { email_with, reading_of, says }
import ./states { State }
import ./updates { Problem }

const parcel_names: List<Text> = [
  "",
  " it",
  " your parcel",
  " your Royal Mail package",
  " parcel 11111111",
  " your parcel, 11111111,",
  " the item with tracking number 11111111",
  " your order (#1001) for Ann",
]

const days_and_times: List<Text> = [
  "",
  " today",
  " yesterday",
  " on Monday",
  " earlier this morning",
  " on 1/5",
  " two days ago",
  " by our driver today",
  " on Tuesday, January 5",
  " today at 9:15 a.m.",
  " safely at 9:15 am EST on 5 January 2027",
  " in Leeds on January 5",
]

test "where a parcel was delivered to decides its state, whatever is named before that" {
  (place, state): (Str, State?) = each(
    ("to the sender", :returned),
    ("back to the sender", :returned),
    ("back to you", :returned),
    ("to our depot", none),
    ("back to our local sorting office", none),
    ("to a pickup point", :ready_for_pickup),
    ("to your neighbor", :delivered),
  )
  body = "We have delivered{each(parcel_names)}{each(days_and_times)} {place}."
  reading = reading_of(email_with("Parcel 11111111", [body]))
  expect reading.updates.map(update => update.state) == [state].filter_map(known => known)
  expect reading.problems == if state is none { [Problem.no_status("11111111")] } else { [] }
}

test "a day or a time doesn't make a return of a night at the depot" {
  expect says("Parcel 11111111 was returned{each(days_and_times)} to our depot.")
    == [`no_status("11111111")`]
}

test "a return keeps the number and the time that stand before its sender" {
  expect says("We delivered parcel 11111111 on January 5 at 11:20 back to the sender.")
    == ["11111111 returned 05 11:20"]
  expect says("We delivered parcels 11111111 and 22222222 to the sender.")
    == ["11111111 returned 06 12:00", "22222222 returned 06 12:00"]
}

test "a later 'to' that's about something else leaves a delivery alone" {
  rest = each(
    " and sent proof to the sender.",
    " to Ann, next to the depot.",
    " from ACME according to the shipper.",
    " in a box next to the depot.",
    ", so write to the courier with any questions.",
    " in Leeds, please reply to the courier.",
    ". To the courier: thank you.",
    "\nTo contact your courier, call us.",
  )
  subject = "Parcel 11111111{each("", " delivered")}"
  expect says("We delivered{each("", " it", " your parcel today")}{rest}", subject)
    == ["11111111 delivered 06 12:00"]
}

const counters: List<Text> = ["post office", "postal facility"]

test "a collection at the carrier's counter is a delivery, under any subject that reports it" {
  place = "{each("", "the ", "a ")}{each(counters)}"
  subject =
    each("", "Delivered", "Ready for pickup", "Item Delivered, Individual Picked Up at {place}")
  expect says("Parcel 11111111 was picked up at {place} at 11:20 am on January 5, 2027.", subject)
    == ["11111111 delivered 05 11:20"]
  expect says("Parcel 11111111\nDelivered, Individual Picked Up at {place}")
    == ["11111111 delivered 06 12:00"]
}

test "a collection at the carrier's counter is a delivery as a row of a history" {
  row = "{each("", "Delivered, Individual ")}Picked Up at {each(counters)}"
  history = "{row}\nJan 5 11:20\nAvailable for pickup\nJan 4 09:00"
  expect says("Parcel 11111111\n{history}", subject: each("", "Delivered", "Ready for pickup"))
    == ["11111111 ready_for_pickup 04 09:00", "11111111 delivered 05 11:20"]
}

test "a collection that hasn't happened isn't a delivery" {
  before = each("It can be", "It has not been", "Have it", "It's ready to be", "Once it is")
  lines = says("Parcel 11111111\n{before} picked up at the {each(counters)}.")
  expect lines is [line] and not line.contains("delivered")
}

test "a pickup anywhere but at the carrier's counter is an acceptance" {
  expect says("Parcel 11111111 was picked up{each("", " at your shop", " by the post office")}.")
    == ["11111111 accepted 06 12:00"]
}
