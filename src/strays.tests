// Reports with a row whose number isn't recognized.
import ./helpers { says }

// Each is a row of a report. # is its number, and @ is its status with its time.
const report_rows: List<Text> = [
  "Order 1001  #  @",
  "Order 1001 | @ | #",
  "Order 1001  #  J. Smith  @",
  "order 1001  #  sent to the customer in Leeds  @",
  "Order 1001, #, @,",
  "Order 1001 with the number # was @.",
]

fn report_row(form: Str, number: Str, status: Str) -> Text {
  form.replace("#", number).replace("@", status)
}

test "a row whose number isn't recognized is listed, and changes nothing for any parcel" {
  form = each(report_rows)
  var rows: List<Text> = [report_row(form, "1Z999AA10123456784", "in transit Jan 4 10:00")]
  if each(false, true) {
    rows.push(report_row(form, "1Z999AA10123456795", "delayed Jan 3 10:00"))
  }

  subject = each("Daily report", "On its way")
  without = says(rows.join("\n"), subject)
  status = each("delivered Jan 5 10:00", "delivered", "returned to sender", "departed Jan 5 10:00")
  rows.insert(each(0..=rows.size), report_row(form, "774912345678", status))
  expect says(rows.join("\n"), subject) == without + [`stray_number("774912345678")`]
}

test "the lines below a stray's row go to no parcel, up to the next parcel or heading" {
  first = "Order 1 1Z999AA10123456784 In transit"
  details = each("Jan 5 10:00", "Signed for by Ann, Jan 5 10:00", "Delivered to:\nAnn")
  last = each("Parcel 11111111 Delayed", "Delayed:\nParcel 11111111", "Parcel 11111111\nDelayed")
  expect says("{first}\nOrder 2 774912345678 Delivered\n{details}\nThank you\n{last}") == [
    "1Z999AA10123456784 in_transit 06 12:00",
    "11111111 delayed 06 12:00",
    `stray_number("774912345678")`,
  ]
}

test "what may be a number has 10 letters and digits, 5 of them digits, and isn't in a link" {
  (run, listed): (Str, Str?) = each(
    ("1234567890", "1234567890"),
    ("abcde12345", "ABCDE12345"),
    ("123456789", none),
    ("abcdef1234", none),
    ("12345-67890", none),
    ("https://x.example/1234567890", none),
  )
  row = "Order {run} delivered Jan 5 10:00"
  outcome = listed.map(number => "stray_number(\"{number}\")") else "11111111 delivered 05 10:00"
  expect says("Parcel 11111111 in transit Jan 4 10:00\n{row}")
    == ["11111111 in_transit 04 10:00", outcome]
}

test "an order's number is harmless beside the parcel's, or where no row has a parcel's status" {
  body = each(
    "Order 1234567890 was delivered.",
    "Parcel 11111111\nOrder 1234567890 was delivered.",
    "Parcel 11111111 was delivered.\nOrder 1234567890",
    "Parcel 11111111 was delivered.\nIt was left at the front door. Call 18005551234 for help.",
    "Order 1234567890 | Parcel 11111111 | Delivered",
  )
  expect says(body, subject: "Parcel 11111111") == ["11111111 delivered 06 12:00"]
}

test "a number that the email labels elsewhere is that parcel's in any row" {
  rows = "Order 1 774912345677 In transit\nOrder 2 774912345678 Delivered"
  expect says(rows, subject: "Parcel 774912345677")
    == ["774912345677 in_transit 06 12:00", `stray_number("774912345678")`]
  expect says("Parcel 774912345678\nParcel 774912345677\n{rows}")
    == ["774912345678 delivered 06 12:00", "774912345677 in_transit 06 12:00"]
}

test "a parcel whose row denies its delivery doesn't take a stray row's" {
  expect says("Order 1 1Z999AA10123456784 Not delivered\nOrder 2 774912345678 Delivered")
    == [`no_status("1Z999AA10123456784")`, `stray_number("774912345678")`]
}

test "a parcel whose delivery fell short doesn't take a stray row's" {
  row = each("was meant to have been delivered", "delivered today to our depot")
  expect says("Order 1 1Z999AA10123456784 {row}\nOrder 2 774912345678 Delivered")
    == [`no_status("1Z999AA10123456784")`, `stray_number("774912345678")`]
}
