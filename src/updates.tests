import ./helpers { email_with, reading_of, says, summary }

test "the number and the status may be in the subject or the body" {
  expected: List<Text> = ["11111111 delivered 06 12:00"]
  expect says("Parcel 11111111 was delivered") == expected
  expect says("It was delivered", subject: "Parcel 11111111") == expected
  expect says("Tracking number: 11111111", subject: "Delivered") == expected
  expect says("", subject: "Parcel 11111111 delivered") == expected
}

test "an email that can't be used says why" {
  expect says("It was delivered") == ["no_number"]
  expect says("Parcel 11111111 will be delivered") == [`no_status("11111111")`]
  good = email_with("Parcel 11111111 delivered", [])
  expect summary(Email { ..good, sent: none }) == ["no_date"]
  expect summary(Email { ..good, damage: :too_deep })
    == ["11111111 delivered 06 12:00", "damaged({mime.RecoverableError.too_deep})"]
}

const scraps: List<Text> = [
  "Parcel 11111111",
  "22222222",
  "1Z999AA10123456784",
  "9400 1000",
  "Delivered",
  "in transit",
  "will be",
  "if",
  "Jan 5",
  "14:15",
  "Date:",
  "2027-01-04T10:00Z",
  "0000-01-01 00:00 +1400",
  "at",
  "Friday",
  "not",
  "Order 774912345678",
  "Accepted | In transit | Delivered",
  "in transit since",
  "Last updated",
  "Drive",
  ",",
  "https://x.example/",
  "é",
  ":",
  ".",
  "?",
  "|",
  "-",
  "\n",
  "\n",
  ":\n",
]

// Mostly scraps of emails, since random text would seldom hold a number or a status.
fn jumble(picks: [u8], noise: Str) -> Text {
  picks.map(pick => if pick == 255 { "{noise}" } else { scraps[Int(pick) % scraps.size] }).join(" ")
}

test "any email gives an update or a problem, and nothing after it was sent" (
  subject: List<u8>,
  body: List<u8>,
  noise: Text,
) {
  email = email_with(jumble(subject, noise), [jumble(body, noise)])
  reading = reading_of(email)
  expect reading.updates.size + reading.problems.size > 0
  expect reading.updates.all(update => email.sent is some(sent) and update.time <= sent)
}
