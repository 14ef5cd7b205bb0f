import ./helpers { email_with, reading_of, says, summary }

test "the number and the status may be in the subject or the body" {
  expected: List<Text> = ["11111111 delivered 06 12:00"]
  expect says("Parcel 11111111 was delivered") == expected
  expect says("It was delivered", subject: "Parcel 11111111") == expected
  expect says("Tracking number: 11111111", subject: "Delivered") == expected
  expect says("", subject: "Parcel 11111111 delivered") == expected
}

test "the HTML is read if the plain version says too little" {
  expect summary(email_with("", ["Open this in a browser", "Parcel 11111111 is in transit"]))
    == ["11111111 in_transit 06 12:00"]
}

test "and the plain version is kept if the HTML says less" {
  expect summary(email_with("Parcel 11111111", ["It is in transit", "See the picture"]))
    == ["11111111 in_transit 06 12:00"]
}

test "or if it says enough" {
  expect summary(email_with("", ["Parcel 11111111 is in transit", "Parcel 22222222 delivered"]))
    == ["11111111 in_transit 06 12:00"]
}

test "an email that can't be used says why" {
  expect says("It was delivered") == ["no_number"]
  expect says("Parcel 11111111 will be delivered") == [`no_status("11111111")`]
  good = email_with("Parcel 11111111 delivered", [])
  expect summary(Email { ..good, sent: none }) == ["no_date"]
  expect summary(Email { ..good, damage: :too_deep })
    == ["11111111 delivered 06 12:00", "damaged({mime.RecoverableError.too_deep})"]
}

const scraps: List<Text> = [
  "Parcel 11111111",
  "22222222",
  "1Z999AA10123456784",
  "9400 1000",
  "Delivered",
  "in transit",
  "will be",
  "if",
  "Jan 5",
  "14:15",
  "Date:",
  "2027-01-04T10:00Z",
  "0000-01-01 00:00 +1400",
  "at",
  "Friday",
  "not",
  "Order 774912345678",
  "Accepted | In transit | Delivered",
  "in transit since",
  "Last updated",
  "Drive",
  ",",
  "https://x.example/",
  "é",
  ":",
  ".",
  "?",
  "|",
  "-",
  "\n",
  "\n",
  ":\n",
]

// Mostly scraps of emails, since random text would seldom hold a number or a status.
fn jumble(picks: [u8], noise: Str) -> Text {
  picks.map(pick => if pick == 255 { "{noise}" } else { scraps[Int(pick) % scraps.size] }).join(" ")
}

test "any email gives an update or a problem, and nothing after it was sent" (
  subject: List<u8>,
  body: List<u8>,
  noise: Text,
) {
  email = email_with(jumble(subject, noise), [jumble(body, noise)])
  reading = reading_of(email)
  expect reading.updates.size + reading.problems.size > 0
  expect reading.updates.all(update => email.sent is some(sent) and update.time <= sent)
}

test "a promise that a mail program wrapped before the number is still a promise" {
  first_line = "We will send you another email as soon as your parcel with the number"
  expect says("{first_line}\n1Z999AA10123456784 has been delivered.")
    == [`no_status("1Z999AA10123456784")`]
}

// Fills each line as a mail program does.
fn wrapped(paragraph: Str, columns: Int) -> Text {
  var lines = List<Text>(), line = ""
  for word in paragraph.words() {
    if not line.is_empty() and line.size + 1 + word.size > columns {
      lines.push(replace(edit line, ""))
    }

    line.add(if line.is_empty() { "{word}" } else { " {word}" })
  }

  lines.push(line)
  lines.join("\n")
}

const prose: List<Text> = [
  "We will write again as soon as your UPS parcel 1Z999AA10123456784 has been delivered.",
  "We are sorry that we could not get Royal Mail parcel RR123456785GB delivered today.",
  "Parcel 11111111 was delivered in AUSTIN, TX 78701 at 9:15 am on January 4, 2027. Thank you!",
  "Your item 9400 1118 9922 3197 4284 90 departed our USPS facility on Jan. 4 at 9:15 a.m. EST.",
  "Parcel 11111111 was delivered at 11:20 am on 5 January to Original Sender. See www.x.example",
]

// A greeting of each length moves the line's end to every place in the sentence.
test "a paragraph means the same wherever it's wrapped" {
  paragraph = "Dear A{"n".repeat(each(0..60))}. {each(prose)}"
  expect says(wrapped(paragraph, each(65, 72, 78))) == says(paragraph)
}

test "but long rows aren't a paragraph, whatever follows them" {
  bar = each(" ", " | ")
  rows = [
    "Jan 4 08:00{bar}Departed, no signature taken{bar}AUSTIN DISTRIBUTION CENTER",
    "Jan 5 14:15{bar}Delivered to the front desk of the building in AUSTIN TX",
  ].join("\n")
  footer = each("", "\n\nAcme Post thanks you.", "\nIf it's damaged, call us.", "\nAny questions?")
  expect says("Parcel 11111111\n{rows}{footer}")
    == ["11111111 in_transit 04 08:00", "11111111 delivered 05 14:15"]
}

test "a row that's taken for the rest of a sentence still begins with its number" {
  intro = "Here is the latest on each of the parcels that you sent this week"
  expect says("{intro}\n774912345678 Delivered Jan 5 10:00.\n774912345679 In transit Jan 4 10:00.")
    == ["774912345678 delivered 05 10:00", "774912345679 in_transit 04 10:00"]
}

test "a denial or a promise in capitals goes on in the next line too" {
  start = each("NOT", "Not Yet", "NEVER", "Has Not Been", "WILL BE", "Is Being", "WASN'T")
  expect says("Parcel 11111111 {start}\nDELIVERED") == [`no_status("11111111")`]
}

// Each is about the parcel whose name replaces the #.
const plain_denials: List<Text> = [
  "# has not been delivered.",
  "# still hasn’t been delivered!",
  "# was never actually delivered to my house",
  "# has not, sadly, been delivered.",
  "# has not been picked up or delivered.",
  "# has yet to be delivered.",
  "# is undelivered.",
  "# could not be delivered.",
  "# won't be delivered today.",
  "# - NOT DELIVERED",
  "# | Delivered: no",
  "# never arrived.",
  "I have not received #.",
  "You didn't deliver #.",
  "# was not delivered, so where is it?",
  "Sorry if I'm wrong, but # was not delivered.",
  "When I got home, # had not been delivered.",
  "# shows as delivered but it wasn't.",
]

test "a subject doesn't deliver a parcel that the body says wasn't delivered" {
  denial = each(plain_denials).replace("#", each("my parcel", "parcel 11111111"))
  rest = each("", "> Your parcel was delivered.", "Date: Jan 5 10:00", "Jan 4 10:00 In transit")
  subject = each("Re: Delivered: parcel 11111111", "Parcel 11111111 delivered Jan 5 10:00")
  expect says("{denial}\n\n{rest}", subject) == [`unclear("11111111")`]
}

test "even if it names no parcel, or only one version of the body has the denial" {
  denial = each(
    "Nothing was delivered.",
    "No parcel has been delivered.",
    "Two packages were not delivered today.",
    "Not delivered",
  )
  bodies: List<Text> = each([denial], ["", denial], [denial, "Parcel 11111111"])
  expect summary(email_with("Parcel 11111111 delivered", bodies)) == [`unclear("11111111")`]
}

test "but it delivers the other parcels that it names" {
  denial = each(plain_denials + ["# - delivery failed"]).replace("#", "parcel 22222222")
  body = each(denial, "Parcel 11111111 was delivered but {denial}")
  lines = says(body, subject: "Delivered: parcels 11111111 and 22222222")
  expect Set.of(lines).keys() == ["11111111 delivered 06 12:00", `unclear("22222222")`]
}

test "unless the denial may be about any of them" {
  (subject, list) = each(
    ("Delivered: parcels 11111111 and 22222222", ""),
    ("Delivered", "Parcel 11111111\nParcel 22222222"),
  )
  denial = "My parcels have not been delivered yet."
  expect says(each("{denial}\n{list}", "{list}\n{denial}"), subject)
    == [`unclear("11111111")`, `unclear("22222222")`]
}

test "a delivery with a time outweighs a denial, but only its own parcel's" {
  denial = each(plain_denials).replace("#", "parcel 11111111")
  delivery =
    each("It was delivered on Jan 5 at 10:00.", "Delivered\nJan 5 10:00\nIn transit\nJan 4 10:00")
  subject = "Parcel 11111111 delivered"
  expect says("{denial}\n\n{delivery}", subject).has("11111111 delivered 05 10:00")
  expect says("{denial}\n\nParcel 22222222 was delivered on Jan 5 at 10:00.", subject)
    == ["22222222 delivered 05 10:00", `unclear("11111111")`]
}

test "a condition, a question, a policy or a denial of something else changes nothing" {
  body = each(
    "If it wasn't delivered, call us.",
    "If you were out, it was not delivered.",
    "Call us {each("if", "in case", "when", "in the event that")} it has not been delivered.",
    "Should it not be delivered, call us.",
    "A parcel is not delivered unless someone signs.",
    "Not delivered?",
    "Was it not delivered, or damaged? Call us.",
    "It may not have been delivered to you in person.",
    "Parcels not delivered within 7 days are refunded.",
    "Replies to this address will not be delivered.",
    "We do not deliver on Sundays.",
    "We have not received your review.",
    "Do not reply - your parcel was delivered.",
    "It was not signed but was delivered.",
    "No signature was needed when it was delivered.",
    "See https://x.example/not-delivered",
  )
  expect says(body, subject: "Delivered: parcel 11111111") == ["11111111 delivered 06 12:00"]
}

test "a digest's subject doesn't make a parcel with another status unclear" {
  rows = "Parcel 11111111 delivered\nParcel 22222222 in transit, not delivered yet"
  expect says("1 parcel was not delivered.\n{rows}", subject: "1 parcel delivered")
    == ["11111111 delivered 06 12:00", "22222222 in_transit 06 12:00"]
}

const missed: List<Text> = [
  "should have been",
  "was supposed to have been",
  "was due to have been",
  "was meant to have been",
  "ought to have been",
  "has yet to have been",
  "was to have been",
  "was planned to have been",
  "was due yesterday to have been",
  "ought really to have already been",
  "was supposed\nto have been",
  "was meant to have been picked up and",
]

test "what was only meant to happen is no event, under any subject" {
  what = each("delivered", "left at the front door", "returned to sender", "out for delivery")
  when = each("", " yesterday", " on January 5 at 10:00")
  subject = "Parcel 11111111{each("", " is delayed", " is on its way")}"
  expect says("It {each(missed)} {what}{when}.", subject) == says("", subject)
}

test "nor does its time go to what did happen" {
  apology = "It {each(missed[1..])} delivered {each("yesterday", "on Monday, January 4 at 10:00")}"
  report = each("it is in transit", "it was delivered on January 5 at 18:00")
  expect says("{apology}, but {report}.", "Parcel 11111111") == says(report, "Parcel 11111111")
}

test "a subject alone doesn't deliver a parcel whose delivery was missed" {
  apology = each("It {each(missed)} delivered yesterday.", "We were meant to have delivered it.")
  expect says(apology, "Re: Delivered: parcel 11111111") == [`unclear("11111111")`]
}

test "but a delivery that was late, or is only worded alike, is still one" {
  body = each(
    "It was supposed to have been delivered yesterday. It has now been delivered.",
    "It was due to have been delivered yesterday, but has now been delivered.",
    "It was due to have been delivered yesterday and has now been delivered.",
    "The parcel that was meant to have arrived earlier was delivered.",
    "Due to the rain it has been delivered to a neighbor.",
    "It is confirmed to have been delivered.",
    "It was delivered. If it should have been delivered elsewhere, call us.",
  )
  expect says(body, "Parcel 11111111{each("", " delivered")}") == ["11111111 delivered 06 12:00"]
  expect says(
    "Call us if it was meant to have been delivered elsewhere.",
    "Parcel 11111111 delivered",
  ) == ["11111111 delivered 06 12:00"]
}

test "a subject alone doesn't deliver a parcel that only reached a depot" {
  depot = "We delivered{each("", " it", " it back")}{each("", " on January 5")} to our depot."
  subject = "Parcel 11111111 delivered{each("", " on Jan 5 at 10:00")}"
  expect says(depot, subject) == [`unclear("11111111")`]
  expect says("Jan 4 10:00 Departed\n{depot}", subject)
    == ["11111111 in_transit 04 10:00", `unclear("11111111")`]
}

test "not even if the body delivers another parcel" {
  body = "Parcel 11111111 was delivered.\nParcel 22222222 was delivered today to our depot."
  expect Set.of(says(body, "Delivered: parcels 11111111 and 22222222")).keys()
    == ["11111111 delivered 06 12:00", `unclear("22222222")`]
  expect says(body, "1 parcel delivered")
    == ["11111111 delivered 06 12:00", `no_status("22222222")`]
}

test "but it does if the parcel went on from there, or the depot is only a possibility" {
  body = each(
    "It was delivered to our depot on January 4. It was delivered today.",
    "If you're out, it is delivered to our depot.",
    "Heavy parcels are delivered to our depot.",
  )
  expect says(body, "Parcel 11111111 delivered") == ["11111111 delivered 06 12:00"]
}
