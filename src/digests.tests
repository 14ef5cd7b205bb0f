// Emails about several parcels.
import ./helpers { says }

test "each parcel in a digest gets its own status" {
  digest = each(
    "Parcel 11111111 was delivered and parcel 22222222 is in transit.",
    "Delivered: parcel 11111111, in transit: parcel 22222222",
    "Your parcels are on their way.\nParcel 11111111\nStatus: Delivered\nParcel 22222222\nIn transit",
    "Delivered:\nParcel 11111111\n\nIn transit:\nParcel 22222222",
    "Parcel 11111111\nDelivered to:\nAnn\nParcel 22222222\nIn transit",
  )
  expect says(digest, subject: "1 parcel delivered")
    == ["11111111 delivered 06 12:00", "22222222 in_transit 06 12:00"]
}

test "each parcel in a digest gets its own time" {
  expect says(
    "Parcel 11111111\nDelayed\nDate: Jan 4 10:00\nParcel 22222222 | Jan 5 11:00 | Departed"
  ) == ["11111111 delayed 04 10:00", "22222222 in_transit 05 11:00"]
}

test "one status may cover a list of parcels" {
  expected: List<Text> = ["11111111 delivered 06 12:00", "22222222 delivered 06 12:00"]
  expect says("Parcels 11111111 and 22222222 were delivered") == expected
  expect says("These were delivered.\nParcel 11111111\nParcel 22222222") == expected
  expect says("Parcel 11111111\nParcel 22222222", subject: "Delivered") == expected
}

test "a parcel doesn't take its neighbor's status" {
  digest = each(
    "Parcel 11111111 delivered\nParcel 22222222 weighed",
    "Delivered:\nParcel 11111111\nAwaiting payment:\nParcel 22222222",
  )
  expect says(digest, subject: "Delivered")
    == ["11111111 delivered 06 12:00", `no_status("22222222")`]
  expect says("Parcel 22222222\nWeighed\nParcel 11111111\nDelivered", subject: "Delivered")
    == [`unclear("22222222")`, `unclear("11111111")`]
}

test "a parcel that wasn't delivered doesn't share the next one's delivery" {
  expect says("Parcel 11111111 was not delivered but parcel 22222222 was delivered.")
    == ["22222222 delivered 06 12:00", `no_status("11111111")`]
}

// Each is a clause about the parcel whose number replaces the #.
const clauses: List<Text> = [
  "parcel # was delivered",
  "parcel # was delivered on Jan 5 at 10:00",
  "on Jan 4 at 09:00 parcel # was delivered",
  "we delivered parcel #",
  "parcel # is in transit",
  "parcel # was not delivered",
  "parcel # will be delivered tomorrow",
  "we have not delivered parcel #",
  "parcel # is missing",
  "parcel # weighed",
]

test "two parcels in one sentence are read as they would be in two emails" {
  first = each(clauses).replace("#", "11111111")
  second = each(clauses).replace("#", "22222222")
  expect says("{first}{each(", and ", " but ", "; ")}{second}.").sorted()
    == (says(first) + says(second)).sorted()
}

test "the parcels of a list share its status, with or without their details" {
  (first, second) = each(("", ""), (" (order 7)", " (order 8)"), (" for Ann", " for Bob"))
  link = each(" and parcel ", ", parcel ", ", and tracking number ")
  list = "parcel 11111111{first}{link}22222222{second}"
  expect says(each("{list} were delivered", "We delivered {list}", "Delivered: {list}"))
    == ["11111111 delivered 06 12:00", "22222222 delivered 06 12:00"]
}

test "a heading doesn't cover a row that denies its state, or only promises it" {
  row = "Parcel 22222222 {each("- not delivered", "will be delivered", "| Delivered: no")}"
  (subject, heading) =
    each(("", "Delivered:\n"), ("", "These were delivered.\n"), ("Delivered", ""))
  is_disputed = subject == "Delivered" and not row.contains("will be")
  problem = if is_disputed { `unclear("22222222")` } else { `no_status("22222222")` }
  expect says("{heading}Parcel 11111111\n{row}", subject)
    == ["11111111 delivered 06 12:00", problem]
  expect says("In transit:\nParcel 11111111\n{row}")
    == ["11111111 in_transit 06 12:00", "22222222 in_transit 06 12:00"]
}

test "statuses that might go with either neighbor are unclear" {
  expect says("In transit\nParcel 11111111\nDelivered\nParcel 22222222")
    == [`unclear("11111111")`, `unclear("22222222")`]
}

test "a heading ends at the next status" {
  expect says("Delivered:\nParcel 11111111\nDelayed\nParcel 22222222")
    == [`unclear("11111111")`, `unclear("22222222")`]
}
