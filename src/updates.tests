import ./helpers { email_with, reading_of, says, summary }
import ./wording

test "the number and the status may be in the subject or the body" {
  expected: List<Text> = ["11111111 delivered 06 12:00"]
  expect says("Parcel 11111111 was delivered") == expected
  expect says("It was delivered", subject: "Parcel 11111111") == expected
  expect says("Tracking number: 11111111", subject: "Delivered") == expected
  expect says("", subject: "Parcel 11111111 delivered") == expected
}

test "a progress bar isn't a delivery" {
  bar = "Parcel 11111111\nAccepted | In transit | Out for delivery | Delivered"
  expect says(bar, subject: "On its way") == ["11111111 in_transit 06 12:00"]
  expect says(bar) == [`unclear("11111111")`]
}

test "the HTML is read if the plain version says too little" {
  expect summary(email_with("", ["Open this in a browser", "Parcel 11111111 is in transit"]))
    == ["11111111 in_transit 06 12:00"]
}

test "and the plain version is kept if the HTML says less" {
  expect summary(email_with("Parcel 11111111", ["It is in transit", "See the picture"]))
    == ["11111111 in_transit 06 12:00"]
}

test "or if it says enough" {
  expect summary(email_with("", ["Parcel 11111111 is in transit", "Parcel 22222222 delivered"]))
    == ["11111111 in_transit 06 12:00"]
}

test "an email that can't be used says why" {
  expect says("It was delivered") == ["no_number"]
  expect says("Parcel 11111111 will be delivered") == [`no_status("11111111")`]
  good = email_with("Parcel 11111111 delivered", [])
  expect summary(Email { ..good, sent: none }) == ["no_date"]
  expect summary(Email { ..good, damage: :too_deep })
    == ["11111111 delivered 06 12:00", "damaged({mime.RecoverableError.too_deep})"]
}

test "the steps that a progress bar has yet to reach aren't events" {
  gap = each(" ", "\n")
  last_step = each("Delivered", "Delivered{gap}Jan 9")
  bar = "Parcel 11111111\nAccepted{gap}Jan 4 10:00\nIn transit{gap}Jan 5 10:00\n{last_step}"
  expected: List<Text> = ["11111111 accepted 04 10:00", "11111111 in_transit 05 10:00"]
  expect says(bar, subject: "On its way") == expected
  expect says(bar) == expected + [`unclear("11111111")`]
}

const scraps: List<Text> = [
  "Parcel 11111111",
  "22222222",
  "1Z999AA10123456784",
  "9400 1000",
  "Delivered",
  "in transit",
  "will be",
  "if",
  "Jan 5",
  "14:15",
  "Date:",
  "2027-01-04T10:00Z",
  "0000-01-01 00:00 +1400",
  "at",
  "Friday",
  "not",
  "Order 774912345678",
  "Accepted | In transit | Delivered",
  "in transit since",
  "Last updated",
  "Drive",
  ",",
  "https://x.example/",
  "é",
  ":",
  ".",
  "?",
  "|",
  "-",
  "\n",
  "\n",
  ":\n",
]

// Mostly scraps of emails, since random text would seldom hold a number or a status.
fn jumble(picks: [u8], noise: Str) -> Text {
  picks.map(pick => if pick == 255 { "{noise}" } else { scraps[Int(pick) % scraps.size] }).join(" ")
}

test "any email gives an update or a problem, and nothing after it was sent" (
  subject: List<u8>,
  body: List<u8>,
  noise: Text,
) {
  email = email_with(jumble(subject, noise), [jumble(body, noise)])
  reading = reading_of(email)
  expect reading.updates.size + reading.problems.size > 0
  expect reading.updates.all(update => email.sent is some(sent) and update.time <= sent)
}

const other_subjects: List<Text> = [
  "On its way",
  "Delayed",
  "Out for delivery",
  "Returned to sender",
  "Picked up and on its way",
  "In transit, and will be delivered soon",
]

const slogans: List<Text> = [
  "Over 20 million parcels delivered every day.",
  "Parcels are delivered with care",
  "Half of all parcels signed for by a neighbor!",
]

const journey_lines: List<Text> = [
  "In transit",
  "Accepted",
  "Weighed",
  "Jan 4 10:00",
  "Jan 5 10:00",
  "Date: Jan 5 11:00",
  "Jan 5 12:00 Departed",
  "Delivered",
]

fn pick(choices: [Text], number: u8) -> Text { choices[Int(number) % choices.size] }

// The semicolon ends a line for certain, where a mail program might have wrapped it.
fn one_to_a_line(lines: [Text]) -> Text { lines.join(";\n") }

// A progress bar has no words between its steps, so a line that's put inside one undoes it.
fn splits_a_bar(lines: [Text], at: Int) -> Bool {
  var end = at, first = at
  while end < lines.size and lines[end] is "In transit" | "Accepted" { end += 1 }
  while first > 0 and lines[first - 1] is "In transit" | "Accepted" { first -= 1 }
  if first > 0 and lines[first - 1].ends_with("Departed") { first -= 1 }
  end < lines.size and lines[end] == "Delivered" and first < at and end - first >= 2
}

test "under a subject with another state, a slogan changes nothing, anywhere outside a progress bar" (
  picks: List<u8>,
  place: u8,
  slogan: u8,
  subject: u8,
) {
  var lines = picks.map(number => pick(journey_lines, number))
  heading = "Parcel 11111111: {pick(other_subjects, subject)}"
  without = says(one_to_a_line(lines), heading)
  at = Int(place) % (lines.size + 1)
  if splits_a_bar(lines, at) { return }
  lines.insert(at, pick(slogans, slogan))
  expect says(one_to_a_line(lines), heading) == without
}

test "so it isn't taken for an unknown row of a history" {
  lines: List<Text> = ["Jan 4 10:00", "In transit", "Jan 5 10:00"]
  expect says(one_to_a_line(lines + [each(slogans)]), "Parcel 11111111: On its way")
    == ["11111111 in_transit 05 10:00"]
}

test "nor does any other delivery that has no time of its own" {
  subject = each(other_subjects)
  delivery = each("Delivered", "It was delivered today.", "Left at front door")
  rest = each("", "In transit", "Date: Jan 5 10:00", "Jan 5 10:00 Departed")
  expect says("Parcel 11111111\n{delivery}\n{rest}", subject)
    == says("Parcel 11111111\n{rest}", subject)
}

test "so it doesn't keep the HTML from being read" {
  plain = "Parcel 11111111\n{each("Delivered", slogans[0])}"
  expect summary(email_with("On its way", [plain, "Parcel 11111111 delayed on Jan 5 at 10:00"]))
    == ["11111111 delayed 05 10:00"]
}

test "a delivery with a time of its own counts under any subject that leaves room for it" {
  subject = each(other_subjects.filter(subject => subject != "Returned to sender"))
  row = each(
    "Delivered",
    "Leeds | Delivered",
    "Your item has now been delivered.",
    "Item successfully delivered",
  )
  history = each(
    "Jan 5 14:15 {row}",
    "Jan 5 08:00\nIn transit\nJan 5 14:15\n{row}",
    "{row}\nLeeds\nJan 5 14:15\nIn transit\nLeeds\nJan 5 08:00",
  )
  expect says("Parcel 11111111\n{history}", subject).has("11111111 delivered 05 14:15")
}

test "in a digest, the subject outranks an untimed delivery for the parcels that it names" {
  body = "Parcel 11111111 was delivered.\nParcel 22222222 was delivered."
  expect says(body, subject: "Parcel 11111111 is on its way")
    == ["11111111 in_transit 06 12:00", "22222222 delivered 06 12:00"]
  expect says(body, subject: "Your parcels are on their way")
    == ["11111111 delivered 06 12:00", "22222222 delivered 06 12:00"]
}

test "however a subject with only other states arranges those numbers" {
  subject = each(
    "Delayed. Parcel 11111111. On its way. Parcel 22222222",
    "Parcel 11111111 is delayed. So is parcel 22222222",
    "Parcel 11111111. Parcel 22222222. Delayed",
    "Delayed: parcels 11111111 and 22222222",
  )
  untimed = says("Parcel 11111111 was delivered.\nParcel 22222222 was delivered.", subject)
  expect not untimed.any(line => line.contains("delivered"))
  timed =
    says("Parcel 11111111 was delivered.\nParcel 22222222 was delivered Jan 5 10:00.", subject)
  expect timed.filter(line => line.contains("delivered")) == ["22222222 delivered 05 10:00"]
}

test "a subject may deliver one parcel and outrank another's delivery" {
  subject = "Parcel 11111111 delivered, parcel 22222222 delayed"
  expect says("Parcel 22222222 was delivered.", subject)
    == ["11111111 delivered 06 12:00", "22222222 delayed 06 12:00"]
}

test "and a slogan delivers none of them" {
  subject = each("Your parcels are on their way", "Parcels 11111111 and 22222222 are on their way")
  expect says("Parcel 11111111\nParcel 22222222\n{each(slogans)}", subject)
    == says("Parcel 11111111\nParcel 22222222", subject)
}

test "a delivery to whoever sent the parcel is a return, however it's worded" {
  link = each(" to ", ", To ", " - to ", ": to ", " | To ", "\nTo ", " back to ")
  sender =
    "{each("", "the ", "its ")}{each("", "original ")}{each("sender", "shipper", "return address")}"
  expect says("Parcel 11111111 was delivered{link}{sender}.") == ["11111111 returned 06 12:00"]
}

test "and wherever its time stands" {
  body = each(
    "It was delivered to the original sender at 11:20 am on January 5, 2027.",
    "It was delivered at 11:20 am on January 5, 2027 to the original sender.",
    "Jan 5 11:20 Delivered, To Original Sender",
    "Delivered, To Original Sender\nJan 5 11:20",
  )
  subject = each("", "Delivered", "On its way", "Delivered, To Original Sender")
  expect says(body, "Parcel 11111111 {subject}") == ["11111111 returned 05 11:20"]
}

test "an email that reports it may also call it just a delivery" {
  back = "Delivered to the original sender{each("", " on Jan 5 at 11:20")}."
  plain = each("Status: Delivered", "It was delivered on Jan 5 at 11:20.")
  (subject, body) = each(
    (back, plain),
    ("Returned to sender", plain),
    (plain, back),
    ("Delivered", "{plain}\n{back}"),
    ("", "{back}\n{plain}"),
  )
  lines = says(body, "Parcel 11111111 {subject}")
  expect not lines.is_empty() and lines.all(line => line.starts_with("11111111 returned"))
}

test "even in the subject of a digest" {
  body = "Parcel 11111111 was delivered to the original sender.\nParcel 22222222 was delivered."
  lines = says(body, subject: "Parcel 11111111 delivered")
  expect Set.of(lines).keys() == ["11111111 returned 06 12:00", "22222222 delivered 06 12:00"]
}

test "but a delivery to the customer stays one" {
  body = each(
    "It was delivered to Ann Sender.",
    "It was delivered by the shipper.",
    "It was delivered, and a note was sent to the sender.",
    "It was delivered according to the shipper's instructions.",
    "It was delivered. To the sender: thank you.",
    "It was delivered. Parcels returned to sender cost extra.",
  )
  expect says(body, subject: "Parcel 11111111 delivered") == ["11111111 delivered 06 12:00"]
}

test "and so does one that a history puts before the return" {
  expect says("Parcel 11111111\nJan 4 10:00 Delivered\nJan 5 10:00 Delivered to original sender")
    == ["11111111 delivered 04 10:00", "11111111 returned 05 10:00"]
}

test "even in a digest, where each row has the parcel's number" {
  rows = "Parcel 11111111 delivered Jan 4 10:00\nParcel 11111111 delivered to sender Jan 5 10:00"
  expect says("{rows}\nParcel 22222222 in transit").first_items(2)
    == ["11111111 delivered 04 10:00", "11111111 returned 05 10:00"]
}

test "but a digest's return with no date follows no delivery" {
  rows = "Parcel 11111111 delivered Jan 4 10:00\nParcel 22222222 in transit"
  expect says(rows, subject: "Parcel 11111111 returned to sender").first_items(2)
    == ["11111111 returned 04 10:00", "11111111 returned 06 12:00"]
}

test "a delivery back is the last of the events that share its time" {
  expect says(
    "Parcel 11111111\nJan 5 Delivered\nJan 5 Returning to sender\nJan 5 Delivered to sender"
  ) == ["11111111 returning 05 23:59", "11111111 returned 05 23:59", "11111111 returned 05 23:59"]
}

test "a return that only has a day may have been at any time of that day" {
  day = each(5, 6)
  back = "Parcel 11111111\nDelivered, To Original Sender January {day}, 2027"
  same_day = says("{back}\nIt was delivered at 11:20 am on January {day}.")
  expect same_day.has("11111111 returned 0{day} 11:20")
  expect not same_day.any(line => line.contains("delivered"))
  expect says("{back}\nIt was delivered at 11:59 pm on January {day - 1}.")
    .has("11111111 delivered 0{day - 1} 23:59")
}

const counters: List<Text> = ["post office", "postal facility"]

test "a collection at the carrier's counter is a delivery, under any subject that reports it" {
  place = "{each("", "the ", "a ")}{each(counters)}"
  subject =
    each("", "Delivered", "Ready for pickup", "Item Delivered, Individual Picked Up at {place}")
  expect says("Parcel 11111111 was picked up at {place} at 11:20 am on January 5, 2027.", subject)
    == ["11111111 delivered 05 11:20"]
  expect says("Parcel 11111111\nDelivered, Individual Picked Up at {place}")
    == ["11111111 delivered 06 12:00"]
}

test "and as a row of a history" {
  row = "{each("", "Delivered, Individual ")}Picked Up at {each(counters)}"
  history = "{row}\nJan 5 11:20\nAvailable for pickup\nJan 4 09:00"
  expect says("Parcel 11111111\n{history}", subject: each("", "Delivered", "Ready for pickup"))
    == ["11111111 ready_for_pickup 04 09:00", "11111111 delivered 05 11:20"]
}

test "but not before it has happened" {
  before = each("It can be", "It has not been", "Have it", "It's ready to be", "Once it is")
  lines = says("Parcel 11111111\n{before} picked up at the {each(counters)}.")
  expect lines is [line] and not line.contains("delivered")
}

test "and any other pickup is the carrier's" {
  expect says("Parcel 11111111 was picked up{each("", " at your shop", " by the post office")}.")
    == ["11111111 accepted 06 12:00"]
}

test "a promise that a mail program wrapped before the number is still a promise" {
  first_line = "We will send you another email as soon as your parcel with the number"
  expect says("{first_line}\n1Z999AA10123456784 has been delivered.")
    == [`no_status("1Z999AA10123456784")`]
}

// Fills each line as a mail program does.
fn wrapped(paragraph: Str, columns: Int) -> Text {
  var lines = List<Text>(), line = ""
  for word in paragraph.words() {
    if not line.is_empty() and line.size + 1 + word.size > columns {
      lines.push(replace(edit line, ""))
    }

    line.add(if line.is_empty() { "{word}" } else { " {word}" })
  }

  lines.push(line)
  lines.join("\n")
}

const prose: List<Text> = [
  "We will write again as soon as your UPS parcel 1Z999AA10123456784 has been delivered.",
  "We are sorry that we could not get Royal Mail parcel RR123456785GB delivered today.",
  "Parcel 11111111 was delivered in AUSTIN, TX 78701 at 9:15 am on January 4, 2027. Thank you!",
  "Your item 9400 1118 9922 3197 4284 90 departed our USPS facility on Jan. 4 at 9:15 a.m. EST.",
  "Parcel 11111111 was delivered at 11:20 am on 5 January to Original Sender. See www.x.example",
]

// A greeting of each length moves the line's end to every place in the sentence.
test "a paragraph means the same wherever it's wrapped" {
  paragraph = "Dear A{"n".repeat(each(0..60))}. {each(prose)}"
  expect says(wrapped(paragraph, each(65, 72, 78))) == says(paragraph)
}

test "but long rows aren't a paragraph, whatever follows them" {
  bar = each(" ", " | ")
  rows = [
    "Jan 4 08:00{bar}Departed, no signature taken{bar}AUSTIN DISTRIBUTION CENTER",
    "Jan 5 14:15{bar}Delivered to the front desk of the building in AUSTIN TX",
  ].join("\n")
  footer = each("", "\n\nAcme Post thanks you.", "\nIf it's damaged, call us.", "\nAny questions?")
  expect says("Parcel 11111111\n{rows}{footer}")
    == ["11111111 in_transit 04 08:00", "11111111 delivered 05 14:15"]
}

test "a row that's taken for the rest of a sentence still begins with its number" {
  intro = "Here is the latest on each of the parcels that you sent this week"
  expect says("{intro}\n774912345678 Delivered Jan 5 10:00.\n774912345679 In transit Jan 4 10:00.")
    == ["774912345678 delivered 05 10:00", "774912345679 in_transit 04 10:00"]
}

test "a denial or a promise in capitals goes on in the next line too" {
  start = each("NOT", "Not Yet", "NEVER", "Has Not Been", "WILL BE", "Is Being", "WASN'T")
  expect says("Parcel 11111111 {start}\nDELIVERED") == [`no_status("11111111")`]
}

test "a place between the delivery and the sender doesn't hide a return" {
  expect says("Parcel 11111111\nDelivered in Austin to the sender")
    == ["11111111 returned 06 12:00"]
}

test "nor does a list of parcels under a subject that tells of the return" {
  body = "Parcel 11111111 delivered\nParcel 22222222 delivered"
  expect says(body, subject: "Parcels returned to sender")
    == [`unclear("11111111")`, `unclear("22222222")`]
}

test "a delivery to the sender is a return wherever its place and time stand" {
  place = each("in Austin", "in AUSTIN, TX 78701", "at the front desk")
  time = "at 11:20 am on January 5"
  rest = each(
    "{place} to the sender {time}",
    "{place} {time} to the sender",
    "{time} {place} to the original sender",
  )
  expect says("Parcel 11111111 was delivered {rest}.") == ["11111111 returned 05 11:20"]
}

test "but not when something else goes to the sender" {
  rest =
    each("and a note went", "according", "with a copy", "- proof was sent", "; write", "\nWrite")
  expect says("Parcel 11111111 was delivered in Austin {rest} to the sender.")
    == ["11111111 delivered 06 12:00"]
}

const digest_rows: List<Text> = [
  "delivered",
  "delivered Jan 5 10:00",
  "in transit",
  "weighed",
  "returned to sender",
]

test "under a subject that tells of a return, a digest delivers nothing unless it says which parcel came back" {
  rows = [each(digest_rows), each(digest_rows), each(digest_rows)]
  body = List.filled_by(rows.size, at => "Parcel 1111111{at} {rows[at]}").join("\n")
  lines = says(body, subject: each("Parcels returned to sender", "Delivered to the sender"))
  if rows.has("returned to sender") {
    expect lines == says(body)
  } else if rows.all(row => row == "weighed") {
    // The subject is then the list's heading.
    expect lines == List.filled_by(rows.size, at => "1111111{at} returned 06 12:00")
  } else {
    expect not lines.any(line => line.contains("delivered"))
    expect lines.size == rows.size
    expect says(body).all(line => line.contains("delivered") or lines.has(line))
  }
}

// Each is about the parcel whose name replaces the #.
const plain_denials: List<Text> = [
  "# has not been delivered.",
  "# still hasn’t been delivered!",
  "# was never actually delivered to my house",
  "# has not, sadly, been delivered.",
  "# has not been picked up or delivered.",
  "# has yet to be delivered.",
  "# is undelivered.",
  "# could not be delivered.",
  "# won't be delivered today.",
  "# - NOT DELIVERED",
  "# | Delivered: no",
  "# never arrived.",
  "I have not received #.",
  "You didn't deliver #.",
  "# was not delivered, so where is it?",
  "Sorry if I'm wrong, but # was not delivered.",
  "When I got home, # had not been delivered.",
  "# shows as delivered but it wasn't.",
]

test "a subject doesn't deliver a parcel that the body says wasn't delivered" {
  denial = each(plain_denials).replace("#", each("my parcel", "parcel 11111111"))
  rest = each("", "> Your parcel was delivered.", "Date: Jan 5 10:00", "Jan 4 10:00 In transit")
  subject = each("Re: Delivered: parcel 11111111", "Parcel 11111111 delivered Jan 5 10:00")
  expect says("{denial}\n\n{rest}", subject) == [`unclear("11111111")`]
}

test "even if it names no parcel, or only one version of the body has the denial" {
  denial = each(
    "Nothing was delivered.",
    "No parcel has been delivered.",
    "Two packages were not delivered today.",
    "Not delivered",
  )
  bodies: List<Text> = each([denial], ["", denial], [denial, "Parcel 11111111"])
  expect summary(email_with("Parcel 11111111 delivered", bodies)) == [`unclear("11111111")`]
}

test "but it delivers the other parcels that it names" {
  denial = each(plain_denials + ["# - delivery failed"]).replace("#", "parcel 22222222")
  body = each(denial, "Parcel 11111111 was delivered but {denial}")
  lines = says(body, subject: "Delivered: parcels 11111111 and 22222222")
  expect Set.of(lines).keys() == ["11111111 delivered 06 12:00", `unclear("22222222")`]
}

test "unless the denial may be about any of them" {
  (subject, list) = each(
    ("Delivered: parcels 11111111 and 22222222", ""),
    ("Delivered", "Parcel 11111111\nParcel 22222222"),
  )
  denial = "My parcels have not been delivered yet."
  expect says(each("{denial}\n{list}", "{list}\n{denial}"), subject)
    == [`unclear("11111111")`, `unclear("22222222")`]
}

test "a delivery with a time outweighs a denial, but only its own parcel's" {
  denial = each(plain_denials).replace("#", "parcel 11111111")
  delivery =
    each("It was delivered on Jan 5 at 10:00.", "Delivered\nJan 5 10:00\nIn transit\nJan 4 10:00")
  subject = "Parcel 11111111 delivered"
  expect says("{denial}\n\n{delivery}", subject).has("11111111 delivered 05 10:00")
  expect says("{denial}\n\nParcel 22222222 was delivered on Jan 5 at 10:00.", subject)
    == ["22222222 delivered 05 10:00", `unclear("11111111")`]
}

test "a condition, a question, a policy or a denial of something else changes nothing" {
  body = each(
    "If it wasn't delivered, call us.",
    "If you were out, it was not delivered.",
    "Call us {each("if", "in case", "when", "in the event that")} it has not been delivered.",
    "Should it not be delivered, call us.",
    "A parcel is not delivered unless someone signs.",
    "Not delivered?",
    "Was it not delivered, or damaged? Call us.",
    "It may not have been delivered to you in person.",
    "Parcels not delivered within 7 days are refunded.",
    "Replies to this address will not be delivered.",
    "We do not deliver on Sundays.",
    "We have not received your review.",
    "Do not reply - your parcel was delivered.",
    "It was not signed but was delivered.",
    "No signature was needed when it was delivered.",
    "See https://x.example/not-delivered",
  )
  expect says(body, subject: "Delivered: parcel 11111111") == ["11111111 delivered 06 12:00"]
}

test "a digest's subject doesn't make a parcel with another status unclear" {
  rows = "Parcel 11111111 delivered\nParcel 22222222 in transit, not delivered yet"
  expect says("1 parcel was not delivered.\n{rows}", subject: "1 parcel delivered")
    == ["11111111 delivered 06 12:00", "22222222 in_transit 06 12:00"]
}

const progress_bars: List<Text> = [
  "Accepted | In transit | Out for delivery | Delivered",
  "Label created\nIn transit\nOut for delivery\nDelivered",
  "✓ Picked up > On its way > [Delivered]",
  "Accepted.\n\nOut for delivery.\n\nDelivered.",
  "Accepted - Out for delivery - Delivered: not yet",
]

test "under a subject with one other state, an email is read as if its progress bar weren't there" {
  subject = each("is delayed", "has shipped", "is on its way", "is ready for pickup")
  (above, below) = each(
    ("", ""),
    ("It is out for delivery.", "We are sorry."),
    ("Your parcel is delayed.", "Date: Jan 5 10:00"),
    ("Still in transit", ""),
    ("Jan 5 12:00 Departed", ""),
    ("Jan 4 10:00\nAccepted\nJan 5 10:00\nDeparted", ""),
    ("", "It was delivered on Jan 5 at 10:00."),
    ("", "Delayed by snow"),
    ("History", "Jan 4 10:00\nAccepted\nJan 5 10:00\nDeparted"),
    ("Parcel 22222222", "Parcel 33333333"),
  )
  expect says("{above}\n\n{each(progress_bars)}\n\n{below}", "Parcel 11111111 {subject}")
    == says("{above}\n\n{below}", "Parcel 11111111 {subject}")
}

test "so the bar doesn't keep the HTML from being read" {
  plain = "Parcel 11111111\n{each(progress_bars)}"
  expect summary(email_with("Delayed", [plain, "Parcel 11111111 delayed on Jan 5 at 10:00"]))
    == ["11111111 delayed 05 10:00"]
}

test "statuses aren't a bar if they're few, apart, or don't end in a delivery" {
  body = each(
    "Out for delivery | Delivered",
    "Accepted and out for delivery, then delivered",
    "Accepted | In transit | Out for delivery",
  )
  expect says(body, "Parcel 11111111: label created") == ["11111111 out_for_delivery 06 12:00"]
}

test "nor does a bar take away a delivery that has its time of day" {
  body =
    each("In transit | Out for delivery | Delivered", "Delivered, left at front door, delivered")
  expect says("{body} Jan 5 10:00", "Parcel 11111111 is on its way")
    .has("11111111 delivered 05 10:00")
}

test "nor a history's row that the bar follows" {
  expect says("Jan 5 12:00 Departed\nOut for delivery\nDelivered", "Parcel 11111111 is delayed")
    == ["11111111 in_transit 05 12:00", "11111111 delayed 06 12:00"]
}

test "but a day beside its last step may be the one that was missed" {
  expect says("In transit | Out for delivery | Delivered Jan 5", "Parcel 11111111 is delayed")
    == ["11111111 delayed 05 23:59"]
}

test "a notice that a parcel is late or hasn't moved is a delay, and no progress" {
  notice = each(
    "is still in transit",
    "is STILL IN-TRANSIT",
    "remains in transit",
    "is delayed in transit",
    "is stuck in transit",
    "has been in transit since Jan 2",
    "is still in transit since Jan 2",
  )
  (report, time) = each(
    ("It {notice}.", "06 12:00"),
    ("Jan 5 10:00 | It {notice}", "05 10:00"),
    ("It {notice} | Jan 5 10:00", "05 10:00"),
  )
  subject = each("", "In transit", "On its way", "Your order has shipped", "It {notice}")
  expect says(report, "Parcel 11111111. {subject}") == ["11111111 delayed {time}"]
}

test "the time that a wait began isn't the notice's" {
  notice = each("In transit since", "Still in transit since", "Remains in transit since")
  start = each(
    " January 2",
    " Saturday, January 2, 2027 at 9:15 am",
    " last Monday at 9:15",
    " it left our depot in Leeds on 2 January",
    ":\nJanuary 2",
  )
  expect says("Parcel 11111111\n{notice}{start}") == ["11111111 delayed 06 12:00"]
}

test "but a scan is still a scan" {
  expect says("Parcel 11111111 is in transit.") == ["11111111 in_transit 06 12:00"]
  expect says("Parcel 11111111 has been in transit since it departed on Jan 2 at 10:00.")
    == ["11111111 in_transit 02 10:00", "11111111 delayed 06 12:00"]
}

const missed: List<Text> = [
  "should have been",
  "was supposed to have been",
  "was due to have been",
  "was meant to have been",
  "ought to have been",
  "has yet to have been",
  "was to have been",
  "was planned to have been",
  "was due yesterday to have been",
  "ought really to have already been",
  "was supposed\nto have been",
  "was meant to have been picked up and",
]

test "what was only meant to happen is no event, under any subject" {
  what = each("delivered", "left at the front door", "returned to sender", "out for delivery")
  when = each("", " yesterday", " on January 5 at 10:00")
  subject = "Parcel 11111111{each("", " is delayed", " is on its way")}"
  expect says("It {each(missed)} {what}{when}.", subject) == says("", subject)
}

test "nor does its time go to what did happen" {
  apology = "It {each(missed[1..])} delivered {each("yesterday", "on Monday, January 4 at 10:00")}"
  report = each("it is in transit", "it was delivered on January 5 at 18:00")
  expect says("{apology}, but {report}.", "Parcel 11111111") == says(report, "Parcel 11111111")
}

test "a subject alone doesn't deliver a parcel whose delivery was missed" {
  apology = each("It {each(missed)} delivered yesterday.", "We were meant to have delivered it.")
  expect says(apology, "Re: Delivered: parcel 11111111") == [`unclear("11111111")`]
}

test "but a delivery that was late, or is only worded alike, is still one" {
  body = each(
    "It was supposed to have been delivered yesterday. It has now been delivered.",
    "It was due to have been delivered yesterday, but has now been delivered.",
    "It was due to have been delivered yesterday and has now been delivered.",
    "The parcel that was meant to have arrived earlier was delivered.",
    "Due to the rain it has been delivered to a neighbor.",
    "It is confirmed to have been delivered.",
    "It was delivered. If it should have been delivered elsewhere, call us.",
  )
  expect says(body, "Parcel 11111111{each("", " delivered")}") == ["11111111 delivered 06 12:00"]
  expect says(
    "Call us if it was meant to have been delivered elsewhere.",
    "Parcel 11111111 delivered",
  ) == ["11111111 delivered 06 12:00"]
}

const parcel_names: List<Text> = [
  "",
  " it",
  " your parcel",
  " your Royal Mail package",
  " parcel 11111111",
  " your parcel, 11111111,",
  " the item with tracking number 11111111",
  " your order (#1001) for Ann",
]

const days_and_times: List<Text> = [
  "",
  " today",
  " yesterday",
  " on Monday",
  " earlier this morning",
  " on 1/5",
  " two days ago",
  " by our driver today",
  " on Tuesday, January 5",
  " today at 9:15 a.m.",
  " safely at 9:15 am EST on 5 January 2027",
  " in Leeds on January 5",
]

test "where a parcel was delivered to decides its state, whatever is named before that" {
  (place, state): (Str, State?) = each(
    ("to the sender", :returned),
    ("back to the sender", :returned),
    ("back to you", :returned),
    ("to our depot", none),
    ("back to our local sorting office", none),
    ("to a pickup point", :ready_for_pickup),
    ("to your neighbor", :delivered),
  )
  body = "We have delivered{each(parcel_names)}{each(days_and_times)} {place}."
  reading = reading_of(email_with("Parcel 11111111", [body]))
  expect reading.updates.map(update => update.state) == [state].filter_map(known => known)
  expect reading.problems == if state is none { [Problem.no_status("11111111")] } else { [] }
}

test "nor does a day or a time make a return of a night at the depot" {
  expect says("Parcel 11111111 was returned{each(days_and_times)} to our depot.")
    == [`no_status("11111111")`]
}

test "a return keeps the number and the time that stand before its sender" {
  expect says("We delivered parcel 11111111 on January 5 at 11:20 back to the sender.")
    == ["11111111 returned 05 11:20"]
  expect says("We delivered parcels 11111111 and 22222222 to the sender.")
    == ["11111111 returned 06 12:00", "22222222 returned 06 12:00"]
}

test "a later 'to' that's about something else leaves a delivery alone" {
  rest = each(
    " and sent proof to the sender.",
    " to Ann, next to the depot.",
    " from ACME according to the shipper.",
    " in a box next to the depot.",
    ", so write to the courier with any questions.",
    " in Leeds, please reply to the courier.",
    ". To the courier: thank you.",
    "\nTo contact your courier, call us.",
  )
  subject = "Parcel 11111111{each("", " delivered")}"
  expect says("We delivered{each("", " it", " your parcel today")}{rest}", subject)
    == ["11111111 delivered 06 12:00"]
}

test "a subject alone doesn't deliver a parcel that only reached a depot" {
  depot = "We delivered{each("", " it", " it back")}{each("", " on January 5")} to our depot."
  subject = "Parcel 11111111 delivered{each("", " on Jan 5 at 10:00")}"
  expect says(depot, subject) == [`unclear("11111111")`]
  expect says("Jan 4 10:00 Departed\n{depot}", subject)
    == ["11111111 in_transit 04 10:00", `unclear("11111111")`]
}

test "not even if the body delivers another parcel" {
  body = "Parcel 11111111 was delivered.\nParcel 22222222 was delivered today to our depot."
  expect Set.of(says(body, "Delivered: parcels 11111111 and 22222222")).keys()
    == ["11111111 delivered 06 12:00", `unclear("22222222")`]
  expect says(body, "1 parcel delivered")
    == ["11111111 delivered 06 12:00", `no_status("22222222")`]
}

test "but it does if the parcel went on from there, or the depot is only a possibility" {
  body = each(
    "It was delivered to our depot on January 4. It was delivered today.",
    "If you're out, it is delivered to our depot.",
    "Heavy parcels are delivered to our depot.",
  )
  expect says(body, "Parcel 11111111 delivered") == ["11111111 delivered 06 12:00"]
}

test "a delay notice is read as if any other state with no time of its own weren't there" {
  phrase = each(
    State.all
      .filter(state => state != :delayed)
      .flat_map(state => wording.phrases_for(state).first_items(2))
  )
  line = each("{phrase}", "It is {phrase} today.", "{phrase} on January 9.")
  rest = each("", "Date: Jan 5 10:00", "Jan 4 10:00 Departed")
  subject = "Parcel 11111111 is {each("delayed", "still in transit")}"
  expect says("{line}\nWe are sorry.\n{rest}", subject) == says("We are sorry.\n{rest}", subject)
}

const small_print: List<Text> = [
  "Undeliverable items are held for 14 days.",
  "We are working to have it out for delivery as quickly as possible.",
  "You can ask for Return to Sender in your account.",
]

test "its small print doesn't take a time from the history that it stands beside" {
  history = each(
    "Jan 2 10:00\nIn transit\nJan 5 10:00\nDelayed",
    "Delayed\nJan 5 10:00\nIn transit\nJan 2 10:00",
    "Delayed\nJan 4 10:00\nDelayed\nJan 5 10:00",
  )
  (line, subject) = (each(small_print), "Parcel 11111111 is delayed")
  expect says(each("{line}\n{history}", "{history}\n{line}"), subject) == says(history, subject)
}

test "nor does it keep the HTML from being read" {
  plain = "Parcel 11111111\n{each(small_print)}"
  expect summary(email_with("Delayed", [plain, "Parcel 11111111 delayed on Jan 5 at 10:00"]))
    == ["11111111 delayed 05 10:00"]
}

test "but every state that a delay notice dates is an event" {
  state = each(State.all)
  phrase = wording.phrases_for(state)[0]
  body = each("{phrase} on January 5 at 10:00.", "Jan 4 10:00\nDelayed\nJan 5 10:00\n{phrase}")
  expect says(body, "Parcel 11111111 is delayed").has("11111111 {state.name} 05 10:00")
}

test "and a delivery that it dates is still a return, if it also says that that was to the sender" {
  body = "It was delivered on Jan 5 at 10:00. It was delivered to the sender."
  expect says(body, "Parcel 11111111 is delayed") == ["11111111 returned 05 10:00"]
}

test "another subject, or another parcel, leaves a state with no time as it is" {
  body = "Parcel 11111111 is out for delivery."
  event = "11111111 out_for_delivery 06 12:00"
  expect says(body, each("Update", "On its way", "On its way, but delayed")) == [event]
  expect says("{body}\nParcel 22222222 is delayed.", "Delayed").has(event)
}
