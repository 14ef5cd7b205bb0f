// What a subject that gives another state does to a delivery in the body.
import ./helpers { email_with, says, summary }

const other_subjects: List<Text> = [
  "On its way",
  "Delayed",
  "Out for delivery",
  "Returned to sender",
  "Picked up and on its way",
  "In transit, and will be delivered soon",
]

const slogans: List<Text> = [
  "Over 20 million parcels delivered every day.",
  "Parcels are delivered with care",
  "Half of all parcels signed for by a neighbor!",
]

const journey_lines: List<Text> = [
  "In transit",
  "Accepted",
  "Weighed",
  "Jan 4 10:00",
  "Jan 5 10:00",
  "Date: Jan 5 11:00",
  "Jan 5 12:00 Departed",
  "Delivered",
]

fn pick(choices: [Text], number: u8) -> Text { choices[Int(number) % choices.size] }

// The semicolon ends a line for certain, where a mail program might have wrapped it.
fn one_to_a_line(lines: [Text]) -> Text { lines.join(";\n") }

// A progress bar has no words between its steps, so a line that's put inside one undoes it.
fn splits_a_bar(lines: [Text], at: Int) -> Bool {
  var end = at, first = at
  while end < lines.size and lines[end] is "In transit" | "Accepted" { end += 1 }
  while first > 0 and lines[first - 1] is "In transit" | "Accepted" { first -= 1 }
  if first > 0 and lines[first - 1].ends_with("Departed") { first -= 1 }
  end < lines.size and lines[end] == "Delivered" and first < at and end - first >= 2
}

test "under a subject with another state, a slogan changes nothing, anywhere outside a progress bar" (
  picks: List<u8>,
  place: u8,
  slogan: u8,
  subject: u8,
) {
  var lines = picks.map(number => pick(journey_lines, number))
  heading = "Parcel 11111111: {pick(other_subjects, subject)}"
  without = says(one_to_a_line(lines), heading)
  at = Int(place) % (lines.size + 1)
  if splits_a_bar(lines, at) { return }
  lines.insert(at, pick(slogans, slogan))
  expect says(one_to_a_line(lines), heading) == without
}

test "a slogan isn't taken for an unknown row of a history" {
  lines: List<Text> = ["Jan 4 10:00", "In transit", "Jan 5 10:00"]
  expect says(one_to_a_line(lines + [each(slogans)]), "Parcel 11111111: On its way")
    == ["11111111 in_transit 05 10:00"]
}

test "under a subject with another state, a delivery with no time of its own changes nothing" {
  subject = each(other_subjects)
  delivery = each("Delivered", "It was delivered today.", "Left at front door")
  rest = each("", "In transit", "Date: Jan 5 10:00", "Jan 5 10:00 Departed")
  expect says("Parcel 11111111\n{delivery}\n{rest}", subject)
    == says("Parcel 11111111\n{rest}", subject)
}

test "a slogan or an untimed delivery in the plain version doesn't keep the HTML from being read" {
  plain = "Parcel 11111111\n{each("Delivered", slogans[0])}"
  expect summary(email_with("On its way", [plain, "Parcel 11111111 delayed on Jan 5 at 10:00"]))
    == ["11111111 delayed 05 10:00"]
}

test "a delivery with a time of its own counts under any subject that leaves room for it" {
  subject = each(other_subjects.filter(subject => subject != "Returned to sender"))
  row = each(
    "Delivered",
    "Leeds | Delivered",
    "Your item has now been delivered.",
    "Item successfully delivered",
  )
  history = each(
    "Jan 5 14:15 {row}",
    "Jan 5 08:00\nIn transit\nJan 5 14:15\n{row}",
    "{row}\nLeeds\nJan 5 14:15\nIn transit\nLeeds\nJan 5 08:00",
  )
  expect says("Parcel 11111111\n{history}", subject).has("11111111 delivered 05 14:15")
}

test "in a digest, the subject outranks an untimed delivery for the parcels that it names" {
  body = "Parcel 11111111 was delivered.\nParcel 22222222 was delivered."
  expect says(body, subject: "Parcel 11111111 is on its way")
    == ["11111111 in_transit 06 12:00", "22222222 delivered 06 12:00"]
  expect says(body, subject: "Your parcels are on their way")
    == ["11111111 delivered 06 12:00", "22222222 delivered 06 12:00"]
}

test "a subject with only other states outranks its parcels' untimed deliveries, however it's arranged" {
  subject = each(
    "Delayed. Parcel 11111111. On its way. Parcel 22222222",
    "Parcel 11111111 is delayed. So is parcel 22222222",
    "Parcel 11111111. Parcel 22222222. Delayed",
    "Delayed: parcels 11111111 and 22222222",
  )
  untimed = says("Parcel 11111111 was delivered.\nParcel 22222222 was delivered.", subject)
  expect not untimed.any(line => line.contains("delivered"))
  timed =
    says("Parcel 11111111 was delivered.\nParcel 22222222 was delivered Jan 5 10:00.", subject)
  expect timed.filter(line => line.contains("delivered")) == ["22222222 delivered 05 10:00"]
}

test "a subject may deliver one parcel and outrank another's delivery" {
  subject = "Parcel 11111111 delivered, parcel 22222222 delayed"
  expect says("Parcel 22222222 was delivered.", subject)
    == ["11111111 delivered 06 12:00", "22222222 delayed 06 12:00"]
}

test "a slogan delivers none of a digest's parcels" {
  subject = each("Your parcels are on their way", "Parcels 11111111 and 22222222 are on their way")
  expect says("Parcel 11111111\nParcel 22222222\n{each(slogans)}", subject)
    == says("Parcel 11111111\nParcel 22222222", subject)
}
