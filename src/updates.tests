import time
import zone

fn email_with(subject: Str, bodies: List<Text>) -> Email {
  Email { sender: "", subject, sent: time.parse("2027-01-06T12:00:00Z"), bodies, damage: none }
}

// Sums up a reading, with a line for each update and then for each problem.
fn summary(email: Email) -> List<Text> {
  reading = read(email, Phrasebook())
  reading.updates.map(update => {
    "{update.parcel} {update.state.name} {zone.format("%d %H:%M", update.time)}"
  }) + reading.problems.map(problem => "{problem}")
}

fn says(body: Str, subject: Str = "") -> List<Text> { summary(email_with(subject, [body])) }

test "the number and the status may be in the subject or the body" {
  expected: List<Text> = ["11111111 delivered 06 12:00"]
  expect says("Parcel 11111111 was delivered") == expected
  expect says("It was delivered", subject: "Parcel 11111111") == expected
  expect says("Tracking number: 11111111", subject: "Delivered") == expected
  expect says("", subject: "Parcel 11111111 delivered") == expected
}

test "a progress bar isn't a delivery" {
  bar = "Parcel 11111111\nAccepted | In transit | Out for delivery | Delivered"
  expect says(bar, subject: "On its way") == ["11111111 in_transit 06 12:00"]
  expect says(bar) == [`unclear("11111111")`]
}

test "the HTML is read if the plain version says too little" {
  expect summary(email_with("", ["Open this in a browser", "Parcel 11111111 is in transit"]))
    == ["11111111 in_transit 06 12:00"]
}

test "an email that can't be used says why" {
  expect says("It was delivered") == ["no_number"]
  expect says("Parcel 11111111 will be delivered") == [`no_status("11111111")`]
  good = email_with("Parcel 11111111 delivered", [])
  expect summary(Email { ..good, sent: none }) == ["no_date"]
  expect summary(Email { ..good, damage: :too_deep })
    == ["11111111 delivered 06 12:00", "damaged({mime.RecoverableError.too_deep})"]
}
