// Emails that give a parcel's history, with a time for each row.
import ./helpers { says }

test "a history gives an update for each row, however it's laid out" {
  history = each(
    "Jan 5 14:15 Delivered\nJan 5 08:00 Out for delivery",
    "Out for delivery | Leeds | Jan 5 08:00\nDelivered | Leeds | Jan 5 14:15",
    "Jan 5 14:15\nDelivered\nJan 5 08:00\nOut for delivery",
    "Delivered\nJan 5 14:15\nOut for delivery\nJan 5 08:00",
  )
  expect says("Parcel 11111111 was delivered.\n{history}", subject: each("Delivered", "On its way"))
    == ["11111111 out_for_delivery 05 08:00", "11111111 delivered 05 14:15"]
}

test "a last row in unknown words doesn't move the times of the others" {
  history =
    "Jan 2 10:00\nAccepted\nJan 3 08:00\nIn transit\nJan 6 10:00\nCustoms documents requested"
  expect says("Parcel 11111111\n{history}")
    == ["11111111 accepted 02 10:00", "11111111 in_transit 03 08:00"]
}

table Scan | phrase: Str        | state: Str {
  accepted | "Accepted"         | "accepted"
  moving   | "In transit"       | "in_transit"
  unknown  | "Shipment weighed" | ""
}

test "a history's rows keep their own times, or the email is listed, whatever is around them" {
  scans = [each(Scan.all), each(Scan.moving, Scan.accepted), each(Scan.all)]
  are_times_above = each(true, false)
  var lines = List<Text>(), expected = List<Text>()
  for at, scan in scans {
    time = "Jan {at + 1} 10:00"
    lines.push(if are_times_above { "{time}\n{scan.phrase}" } else { "{scan.phrase}\n{time}" })
    if scan != :unknown { expected.push("11111111 {scan.state} 0{at + 1} 10:00") }
  }

  // A heading or a closing sentence with a status repeats one of the rows.
  repeat = "It is {scans[1].phrase}."
  (top, bottom) = each(
    ("", ""),
    ("", "Thank you"),
    ("History", ""),
    ("History", "Thank you"),
    (repeat, ""),
    (repeat, "Thank you"),
    ("", repeat),
  )
  actual = says("Parcel 11111111\n{top}\n{lines.join("\n")}\n{bottom}")

  // With other text at both ends, the first or the last line may as well be an unknown row.
  is_first_unread = if are_times_above { top != "" } else { scans[0] == :unknown }
  is_last_unread = if are_times_above { scans[2] == :unknown } else { bottom != "" }
  if is_first_unread and is_last_unread { expected = [`unclear("11111111")`] }
  expect actual == expected
}

test "an email's own date and its event's aren't a history" {
  (own, status) =
    each(("January 6, 2027", "Status: Delivered"), ("Date: Jan 5 15:00", "It was delivered."))
  expect says("Parcel 11111111\nAcme Post\n{own}\n{status}\nDelivery date: Jan 5 14:15\nThank you")
    == ["11111111 delivered 05 14:15"]
}

test "ties in one email are in the order of a journey" {
  expect says("Parcel 11111111\nJan 5 Delivered\nJan 5 In transit")
    == ["11111111 in_transit 05 23:59", "11111111 delivered 05 23:59"]
}

test "an announcement adds to a history that lacks it" {
  expect says("Parcel 11111111\nJan 4 10:00 Accepted", subject: "Out for delivery")
    == ["11111111 accepted 04 10:00", "11111111 out_for_delivery 06 12:00"]
}
