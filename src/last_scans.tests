// Emails that say when their parcel was last scanned.
import ./helpers { says }

const scan_lines: List<Text> = [
  "Last scan: #",
  "Last scan: Leeds, #",
  "LAST SCAN | Leeds Dist. Centre | #",
  "It was last scanned on #.",
  "It was last scanned in Leeds on #, and is due on January 9.",
  "There is no news since last scan on #.",
]

test "an 'in transit' with no time of its own has that of the last scan, wherever they stand" {
  (subject, status) = each(
    ("", "Status: In transit"),
    ("", "It is on its way."),
    ("", "In transit, January 9"),
    ("In transit", ""),
    ("On its way", "It is in transit.\nStatus: In transit"),
  )
  scan = each(scan_lines).replace("#", each("2027-01-02 10:00", "January 2 at 10:00"))
  body = each("{status}\n{scan}", "{scan}\n{status}", "{status}\nWe are sorry.\n\n{scan}")
  (top, bottom) =
    each(("", ""), ("Date: Jan 6 09:00\n", ""), ("Hello\nDate: Jan 6 09:00\n", "\nThanks"))
  expect says("{top}{body}{bottom}", "Parcel 11111111 {subject}")
    == ["11111111 in_transit 02 10:00"]
}

test "the last scan counts if it's in the subject, or is later than the rest of a history" {
  expect says("It is in transit.", "Parcel 11111111 last scanned Jan 2 10:00")
    == ["11111111 in_transit 02 10:00"]
  history = each(
    "Jan 2 10:00 Departed\nJan 1 09:00 Accepted",
    "Jan 2 10:00\nDeparted\nJan 1 09:00\nAccepted",
  )
  expect says("Last scan: York, Jan 5 18:00\n{history}", "Parcel 11111111 is in transit") == [
    "11111111 accepted 01 09:00",
    "11111111 in_transit 02 10:00",
    "11111111 in_transit 05 18:00",
  ]
}

test "the last scan dates nothing but an 'in transit' with no time of its own" {
  (subject, body) = each(
    ("", "It departed on Jan 5 at 18:00."),
    ("", "In transit\nJan 5 18:00\nIn transit\nJan 4 10:00"),
    ("", "In transit\nJan 2 10:00\nIn transit\nJan 1 10:00"),
    ("in transit on Jan 5 at 18:00", "It is on its way."),
    ("", "It is out for delivery."),
    ("", "It was delivered."),
    ("", "It is still in transit."),
    ("is delayed", "Status: In transit"),
    ("", "We are sorry."),
    ("is in transit", "Parcel 22222222 is in transit."),
  )
  heading = "Parcel 11111111 {subject}"
  expect says("{body}\nLast scan: Leeds, Jan 2 10:00", heading)
    == says("{body}\nThank you", heading)
}

test "a date isn't the last scan's if it comes first, in another row, or in the future" {
  rest = each(
    "We asked on January 2 for its last scan.",
    "It was last scanned in Leeds. Our terms changed on January 2.",
    "Last scan: Leeds\nOur terms changed on January 2",
    "It was last scanned in Leeds, and will arrive on January 9.",
  )
  expect says("Parcel 11111111 is in transit.\n{rest}") == ["11111111 in_transit 06 12:00"]
}
