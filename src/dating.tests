// Which of the times in an email is its event's.
import ./helpers { says }

test "the event's time is the one in the email" {
  expected: List<Text> = ["11111111 delivered 05 14:15"]
  expect says("Parcel 11111111 was delivered at 2:15 pm on January 5, 2027.") == expected
  expect says("Parcel 11111111\nDate: Jan 5 14:15\nStatus: Delivered") == expected
  expect says("Parcel 11111111 was delivered today.\nTime: 2027-01-05T14:15Z") == expected
  expect says("Parcel 11111111", subject: "Delivered Jan 5 14:15") == expected
}

test "a time of day stays on the day that's written with it" {
  expect says("Parcel 11111111 departed at 9:15 am in AUSTIN, TX on January 4, 2027.")
    == ["11111111 in_transit 04 09:15"]
}

test "a time of day finds its day, however that's named and wherever it stands" {
  (day, number) = each(
    ("on January 4", 4),
    ("on Monday, Jan 4", 4),
    ("on Monday", 4),
    ("on Sun", 3),
    ("yesterday", 5),
    ("on Wednesday", 6),
  )
  place = "in AUSTIN, TX"
  when = each(
    "{day} at 9:15 am",
    "at 9:15 am {day}",
    "at 9:15 am {place} {day}",
    "{day} {place} at 9:15 am",
  )
  expect says("Parcel 11111111 was delivered {when}.") == ["11111111 delivered 0{number} 09:15"]
}

test "a weekday that's yet to come is a forecast" {
  expect says("Parcel 11111111 delivered Friday at 9:15 am") == [`no_status("11111111")`]
}

test "the day of something else in the sentence isn't the event's" {
  rest = each(
    "and was picked up on Jan 2",
    "and is due on Friday",
    "from an order placed on Jan 2",
    "\nOpen on Monday",
  )
  expect says("Parcel 11111111 departed at 9:15 am {rest}").has("11111111 in_transit 06 09:15")
  expect says("Parcel 11111111 was weighed on Monday and departed at 9:15 am")
    == ["11111111 in_transit 06 09:15"]
}

test "a date in the future is a forecast" {
  expect says("Parcel 11111111 in transit, Jan 9") == ["11111111 in_transit 06 12:00"]
  expect says("Parcel 11111111 delivered{each(" ", "\n")}Jan 9") == [`no_status("11111111")`]
}

const streets: List<Text> = [
  "Street", "St", "Road", "Rd", "Drive", "Dr", "Lane", "Avenue", "Ave", "Close", "Court", "Place",
  "Way",
]

test "a street that's named after a month dates an event no more than any other" {
  report = each(
    "was delivered to #.",
    "was delivered to # at 9:15 am.",
    "was delivered to #, Leeds, on January 4.",
    "was delivered at 9:15 am at #.",
    "was delivered at 9:15 am in Leeds on #",
    "was delivered\nJan 4 10:00\n#",
  )
  street = each(streets)
  address = "{each("12 August", "2 Jan", "5th of May")} {street}"
  expect says("Parcel 11111111 {report.replace("#", address)}")
    == says("Parcel 11111111 {report.replace("#", "12 Elm {street}")}")
}

test "a date stays one unless its day and month are straight before a street" {
  date = each(
    "4 January. Drive safely",
    "4 January, St Louis",
    "4 January | St Louis",
    "4 January\nPlace: front door",
    "4 January 2027 St Louis",
    "2027-01-04 St Louis",
    "4 January Wayne PA",
  )
  expect says("Parcel 11111111 delivered {date}") == ["11111111 delivered 04 23:59"]
}

const last_updated: List<Text> = ["Last updated: #", "Last updated on #.", "LAST UPDATED:\n#"]

test "a line that says when something was last updated changes nothing, away from a status" {
  report = each(
    "Your parcel is out for delivery.",
    "Status: In transit\nDate: Jan 5 10:00",
    "Accepted\nJan 4 10:00\nIn transit\nJan 5 10:00",
    "Jan 4 10:00\nAccepted\nJan 5 10:00\nIn transit",
    "Hello",
  )
  footer = each(last_updated).replace("#", each("March 3, 2026", "Jan 2 08:00"))
  subject = "Parcel 11111111{each("", " has shipped")}"
  expect says("{report}\n\nPrivacy notice\n{footer}", subject) == says(report, subject)
  expect says("{footer}\nPrivacy notice\n\n{report}", subject)
    == says("Privacy notice\n\n{report}", subject)
}

test "a 'last updated' line gives the time of a status that's straight above it or below it" {
  status = each(
    "Status: Out for delivery",
    "It is out for delivery. Be ready!",
    "Good news! It is out for delivery.",
  )
  line = each(last_updated).replace("#", "Jan 5 07:30")
  expect says(each("{status}\n{line}", "{line}\n{status}", "{status}\n\n{line}"), "Parcel 11111111")
    == ["11111111 out_for_delivery 05 07:30"]
}
