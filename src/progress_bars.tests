// Emails that show every step up to "Delivered", however far the parcel has come.
import ./helpers { email_with, says, summary }

test "a progress bar isn't a delivery" {
  bar = "Parcel 11111111\nAccepted | In transit | Out for delivery | Delivered"
  expect says(bar, subject: "On its way") == ["11111111 in_transit 06 12:00"]
  expect says(bar) == [`unclear("11111111")`]
}

test "the steps that a progress bar has yet to reach aren't events" {
  gap = each(" ", "\n")
  last_step = each("Delivered", "Delivered{gap}Jan 9")
  bar = "Parcel 11111111\nAccepted{gap}Jan 4 10:00\nIn transit{gap}Jan 5 10:00\n{last_step}"
  expected: List<Text> = ["11111111 accepted 04 10:00", "11111111 in_transit 05 10:00"]
  expect says(bar, subject: "On its way") == expected
  expect says(bar) == expected + [`unclear("11111111")`]
}

const progress_bars: List<Text> = [
  "Accepted | In transit | Out for delivery | Delivered",
  "Label created\nIn transit\nOut for delivery\nDelivered",
  "✓ Picked up > On its way > [Delivered]",
  "Accepted.\n\nOut for delivery.\n\nDelivered.",
  "Accepted - Out for delivery - Delivered: not yet",
]

test "under a subject with one other state, an email is read as if its progress bar weren't there" {
  subject = each("is delayed", "has shipped", "is on its way", "is ready for pickup")
  (above, below) = each(
    ("", ""),
    ("It is out for delivery.", "We are sorry."),
    ("Your parcel is delayed.", "Date: Jan 5 10:00"),
    ("Still in transit", ""),
    ("Jan 5 12:00 Departed", ""),
    ("Jan 4 10:00\nAccepted\nJan 5 10:00\nDeparted", ""),
    ("", "It was delivered on Jan 5 at 10:00."),
    ("", "Delayed by snow"),
    ("History", "Jan 4 10:00\nAccepted\nJan 5 10:00\nDeparted"),
    ("Parcel 22222222", "Parcel 33333333"),
  )
  expect says("{above}\n\n{each(progress_bars)}\n\n{below}", "Parcel 11111111 {subject}")
    == says("{above}\n\n{below}", "Parcel 11111111 {subject}")
}

test "a progress bar in the plain version doesn't keep the HTML from being read" {
  plain = "Parcel 11111111\n{each(progress_bars)}"
  expect summary(email_with("Delayed", [plain, "Parcel 11111111 delayed on Jan 5 at 10:00"]))
    == ["11111111 delayed 05 10:00"]
}

test "statuses aren't a bar if they're few, apart, or don't end in a delivery" {
  body = each(
    "Out for delivery | Delivered",
    "Accepted and out for delivery, then delivered",
    "Accepted | In transit | Out for delivery",
  )
  expect says(body, "Parcel 11111111: label created") == ["11111111 out_for_delivery 06 12:00"]
}

test "a progress bar doesn't take away a delivery that has its time of day" {
  body =
    each("In transit | Out for delivery | Delivered", "Delivered, left at front door, delivered")
  expect says("{body} Jan 5 10:00", "Parcel 11111111 is on its way")
    .has("11111111 delivered 05 10:00")
}

test "a progress bar doesn't take away the history's row above it" {
  expect says("Jan 5 12:00 Departed\nOut for delivery\nDelivered", "Parcel 11111111 is delayed")
    == ["11111111 in_transit 05 12:00", "11111111 delayed 06 12:00"]
}

test "a day beside a progress bar's last step doesn't make a delivery of it" {
  expect says("In transit | Out for delivery | Delivered Jan 5", "Parcel 11111111 is delayed")
    == ["11111111 delayed 05 23:59"]
}
