// Statuses that stand alone on their lines, in an email about several parcels.
import ./helpers { says }

table Line  | text: Str                 | state: Str {
  delivered | "Delivered"               | "delivered"
  counted   | "== Delivered (1) =="     | "delivered"
  today     | "Parcels delivered today" | "delivered"
  dated     | "Delivered on January 6"  | "delivered"
  moving    | "In transit."             | "in_transit"
  unknown   | "On the road"             | ""
}

test "a status on a line of its own goes to its own parcel, or else the parcels are listed" {
  lines = [each(Line.all), each(Line.all), each(Line.delivered, Line.unknown)]
  are_headings = each(false, true)
  numbers = List.filled_by(lines.size, at => "1111111{at}")
  blocks = List.filled_by(lines.size, at => {
    (line, number) = (lines[at].text, "Parcel {numbers[at]}")
    if are_headings { "{line}\n{number}" } else { "{number}\n{line}" }
  })

  expected = if lines.all(line => line == :unknown) {
    numbers.map(number => "no_status(\"{number}\")")
  } else if are_headings or lines.has(:unknown) {
    numbers.map(number => "unclear(\"{number}\")")
  } else {
    List.filled_by(lines.size, at => "{numbers[at]} {lines[at].state} 06 12:00")
  }

  subject = each("Daily report", "Parcels {numbers.join(", ")}")
  expect says(blocks.join("\n\n"), subject) == expected
}

test "a lone status above the first number is a heading, even if every parcel has one below" {
  expect says("In transit\nParcel 11111111\nDelivered\nParcel 22222222\nDelayed")
    == [`unclear("11111111")`, `unclear("22222222")`]
}

test "a parcel keeps the status in its own row, or in a heading with a colon, and no other" {
  first = each("Parcel 11111111 in transit", "Parcel 11111111. In transit.")
  expect says("{first}\nDelivered\nJan 5 10:00\nParcel 22222222")
    == ["11111111 in_transit 06 12:00", `unclear("22222222")`]
  expect says("In transit:\nParcel 11111111\nParcel 22222222\nDelivered\nParcel 33333333")
    == ["11111111 in_transit 06 12:00", `unclear("22222222")`, `unclear("33333333")`]
}

test "the subject's status doesn't make up for one that's missing below a number" {
  expect says(
    "On the road\nParcel 11111111\nDelivered\nParcel 22222222",
    "Parcel 22222222 delivered",
  ) == ["22222222 delivered 06 12:00", `unclear("11111111")`]
}

test "a labeled status, a sentence or a scan with its time isn't a heading" {
  line = each("Status: Delivered", "It was delivered.", "Delivered Jan 6 12:00")
  expect says("Parcel 11111111\n{line}\nParcel 22222222\nWeighed")
    == ["11111111 delivered 06 12:00", `no_status("22222222")`]
}
