// Deliveries back to the shop that sent the parcel.
import ./helpers { says }

test "a delivery to whoever sent the parcel is a return, however it's worded" {
  link = each(" to ", ", To ", " - to ", ": to ", " | To ", "\nTo ", " back to ")
  sender =
    "{each("", "the ", "its ")}{each("", "original ")}{each("sender", "shipper", "return address")}"
  expect says("Parcel 11111111 was delivered{link}{sender}.") == ["11111111 returned 06 12:00"]
}

test "a delivery to the sender keeps its time, wherever that stands" {
  body = each(
    "It was delivered to the original sender at 11:20 am on January 5, 2027.",
    "It was delivered at 11:20 am on January 5, 2027 to the original sender.",
    "Jan 5 11:20 Delivered, To Original Sender",
    "Delivered, To Original Sender\nJan 5 11:20",
  )
  subject = each("", "Delivered", "On its way", "Delivered, To Original Sender")
  expect says(body, "Parcel 11111111 {subject}") == ["11111111 returned 05 11:20"]
}

test "an email that reports a delivery back may also call it just a delivery" {
  back = "Delivered to the original sender{each("", " on Jan 5 at 11:20")}."
  plain = each("Status: Delivered", "It was delivered on Jan 5 at 11:20.")
  (subject, body) = each(
    (back, plain),
    ("Returned to sender", plain),
    (plain, back),
    ("Delivered", "{plain}\n{back}"),
    ("", "{back}\n{plain}"),
  )
  lines = says(body, "Parcel 11111111 {subject}")
  expect not lines.is_empty() and lines.all(line => line.starts_with("11111111 returned"))
}

test "a digest's subject may call a delivery back just a delivery" {
  body = "Parcel 11111111 was delivered to the original sender.\nParcel 22222222 was delivered."
  lines = says(body, subject: "Parcel 11111111 delivered")
  expect Set.of(lines).keys() == ["11111111 returned 06 12:00", "22222222 delivered 06 12:00"]
}

test "a delivery to the customer stays one when the sender is mentioned" {
  body = each(
    "It was delivered to Ann Sender.",
    "It was delivered by the shipper.",
    "It was delivered, and a note was sent to the sender.",
    "It was delivered according to the shipper's instructions.",
    "It was delivered. To the sender: thank you.",
    "It was delivered. Parcels returned to sender cost extra.",
  )
  expect says(body, subject: "Parcel 11111111 delivered") == ["11111111 delivered 06 12:00"]
}

test "a delivery that a history puts before the return stays one" {
  expect says("Parcel 11111111\nJan 4 10:00 Delivered\nJan 5 10:00 Delivered to original sender")
    == ["11111111 delivered 04 10:00", "11111111 returned 05 10:00"]
}

test "a delivery before the return stays one in a digest whose rows have the parcel's number" {
  rows = "Parcel 11111111 delivered Jan 4 10:00\nParcel 11111111 delivered to sender Jan 5 10:00"
  expect says("{rows}\nParcel 22222222 in transit").first_items(2)
    == ["11111111 delivered 04 10:00", "11111111 returned 05 10:00"]
}

test "in a digest, a return with no date follows no delivery" {
  rows = "Parcel 11111111 delivered Jan 4 10:00\nParcel 22222222 in transit"
  expect says(rows, subject: "Parcel 11111111 returned to sender").first_items(2)
    == ["11111111 returned 04 10:00", "11111111 returned 06 12:00"]
}

test "a delivery back is the last of the events that share its time" {
  expect says(
    "Parcel 11111111\nJan 5 Delivered\nJan 5 Returning to sender\nJan 5 Delivered to sender"
  ) == ["11111111 returning 05 23:59", "11111111 returned 05 23:59", "11111111 returned 05 23:59"]
}

test "a return that only has a day may have been at any time of that day" {
  day = each(5, 6)
  back = "Parcel 11111111\nDelivered, To Original Sender January {day}, 2027"
  same_day = says("{back}\nIt was delivered at 11:20 am on January {day}.")
  expect same_day.has("11111111 returned 0{day} 11:20")
  expect not same_day.any(line => line.contains("delivered"))
  expect says("{back}\nIt was delivered at 11:59 pm on January {day - 1}.")
    .has("11111111 delivered 0{day - 1} 23:59")
}

test "a place between the delivery and the sender doesn't hide a return" {
  expect says("Parcel 11111111\nDelivered in Austin to the sender")
    == ["11111111 returned 06 12:00"]
}

test "a delivery to the sender is a return wherever its place and time stand" {
  place = each("in Austin", "in AUSTIN, TX 78701", "at the front desk")
  time = "at 11:20 am on January 5"
  rest = each(
    "{place} to the sender {time}",
    "{place} {time} to the sender",
    "{time} {place} to the original sender",
  )
  expect says("Parcel 11111111 was delivered {rest}.") == ["11111111 returned 05 11:20"]
}

test "a delivery isn't a return when something else goes to the sender" {
  rest =
    each("and a note went", "according", "with a copy", "- proof was sent", "; write", "\nWrite")
  expect says("Parcel 11111111 was delivered in Austin {rest} to the sender.")
    == ["11111111 delivered 06 12:00"]
}

test "delivered parcels are unclear under a subject that tells of a return" {
  body = "Parcel 11111111 delivered\nParcel 22222222 delivered"
  expect says(body, subject: "Parcels returned to sender")
    == [`unclear("11111111")`, `unclear("22222222")`]
}

const digest_rows: List<Text> = [
  "delivered",
  "delivered Jan 5 10:00",
  "in transit",
  "weighed",
  "returned to sender",
]

test "under a subject that tells of a return, a digest delivers nothing unless it says which parcel came back" {
  rows = [each(digest_rows), each(digest_rows), each(digest_rows)]
  body = List.filled_by(rows.size, at => "Parcel 1111111{at} {rows[at]}").join("\n")
  lines = says(body, subject: each("Parcels returned to sender", "Delivered to the sender"))
  if rows.has("returned to sender") {
    expect lines == says(body)
  } else if rows.all(row => row == "weighed") {
    // The subject is then the list's heading.
    expect lines == List.filled_by(rows.size, at => "1111111{at} returned 06 12:00")
  } else {
    expect not lines.any(line => line.contains("delivered"))
    expect lines.size == rows.size
    expect says(body).all(line => line.contains("delivered") or lines.has(line))
  }
}
