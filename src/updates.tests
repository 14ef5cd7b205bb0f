import ./helpers { email_with, reading_of, says, summary }

test "the number and the status may be in the subject or the body" {
  expected: List<Text> = ["11111111 delivered 06 12:00"]
  expect says("Parcel 11111111 was delivered") == expected
  expect says("It was delivered", subject: "Parcel 11111111") == expected
  expect says("Tracking number: 11111111", subject: "Delivered") == expected
  expect says("", subject: "Parcel 11111111 delivered") == expected
}

test "the HTML is read if the plain version says too little" {
  expect summary(email_with("", ["Open this in a browser", "Parcel 11111111 is in transit"]))
    == ["11111111 in_transit 06 12:00"]
}

test "and the plain version is kept if the HTML says less" {
  expect summary(email_with("Parcel 11111111", ["It is in transit", "See the picture"]))
    == ["11111111 in_transit 06 12:00"]
}

test "or if it says enough" {
  expect summary(email_with("", ["Parcel 11111111 is in transit", "Parcel 22222222 delivered"]))
    == ["11111111 in_transit 06 12:00"]
}

test "an email that can't be used says why" {
  expect says("It was delivered") == ["no_number"]
  expect says("Parcel 11111111 will be delivered") == [`no_status("11111111")`]
  good = email_with("Parcel 11111111 delivered", [])
  expect summary(Email { ..good, sent: none }) == ["no_date"]
  expect summary(Email { ..good, damage: :too_deep })
    == ["11111111 delivered 06 12:00", "damaged({mime.RecoverableError.too_deep})"]
}

const scraps: List<Text> = [
  "Parcel 11111111",
  "22222222",
  "1Z999AA10123456784",
  "9400 1000",
  "Delivered",
  "in transit",
  "will be",
  "if",
  "Jan 5",
  "14:15",
  "Date:",
  "2027-01-04T10:00Z",
  "0000-01-01 00:00 +1400",
  "at",
  "Friday",
  "not",
  "Order 774912345678",
  "Accepted | In transit | Delivered",
  "in transit since",
  "Last updated",
  "Drive",
  ",",
  "https://x.example/",
  "é",
  ":",
  ".",
  "?",
  "|",
  "-",
  "\n",
  "\n",
  ":\n",
]

// Mostly scraps of emails, since random text would seldom hold a number or a status.
fn jumble(picks: [u8], noise: Str) -> Text {
  picks.map(pick => if pick == 255 { "{noise}" } else { scraps[Int(pick) % scraps.size] }).join(" ")
}

test "any email gives an update or a problem, and nothing after it was sent" (
  subject: List<u8>,
  body: List<u8>,
  noise: Text,
) {
  email = email_with(jumble(subject, noise), [jumble(body, noise)])
  reading = reading_of(email)
  expect reading.updates.size + reading.problems.size > 0
  expect reading.updates.all(update => email.sent is some(sent) and update.time <= sent)
}

test "a delivery to whoever sent the parcel is a return, however it's worded" {
  link = each(" to ", ", To ", " - to ", ": to ", " | To ", "\nTo ", " back to ")
  sender =
    "{each("", "the ", "its ")}{each("", "original ")}{each("sender", "shipper", "return address")}"
  expect says("Parcel 11111111 was delivered{link}{sender}.") == ["11111111 returned 06 12:00"]
}

test "and wherever its time stands" {
  body = each(
    "It was delivered to the original sender at 11:20 am on January 5, 2027.",
    "It was delivered at 11:20 am on January 5, 2027 to the original sender.",
    "Jan 5 11:20 Delivered, To Original Sender",
    "Delivered, To Original Sender\nJan 5 11:20",
  )
  subject = each("", "Delivered", "On its way", "Delivered, To Original Sender")
  expect says(body, "Parcel 11111111 {subject}") == ["11111111 returned 05 11:20"]
}

test "an email that reports it may also call it just a delivery" {
  back = "Delivered to the original sender{each("", " on Jan 5 at 11:20")}."
  plain = each("Status: Delivered", "It was delivered on Jan 5 at 11:20.")
  (subject, body) = each(
    (back, plain),
    ("Returned to sender", plain),
    (plain, back),
    ("Delivered", "{plain}\n{back}"),
    ("", "{back}\n{plain}"),
  )
  lines = says(body, "Parcel 11111111 {subject}")
  expect not lines.is_empty() and lines.all(line => line.starts_with("11111111 returned"))
}

test "even in the subject of a digest" {
  body = "Parcel 11111111 was delivered to the original sender.\nParcel 22222222 was delivered."
  lines = says(body, subject: "Parcel 11111111 delivered")
  expect Set.of(lines).keys() == ["11111111 returned 06 12:00", "22222222 delivered 06 12:00"]
}

test "but a delivery to the customer stays one" {
  body = each(
    "It was delivered to Ann Sender.",
    "It was delivered by the shipper.",
    "It was delivered, and a note was sent to the sender.",
    "It was delivered according to the shipper's instructions.",
    "It was delivered. To the sender: thank you.",
    "It was delivered. Parcels returned to sender cost extra.",
  )
  expect says(body, subject: "Parcel 11111111 delivered") == ["11111111 delivered 06 12:00"]
}

test "and so does one that a history puts before the return" {
  expect says("Parcel 11111111\nJan 4 10:00 Delivered\nJan 5 10:00 Delivered to original sender")
    == ["11111111 delivered 04 10:00", "11111111 returned 05 10:00"]
}

test "even in a digest, where each row has the parcel's number" {
  rows = "Parcel 11111111 delivered Jan 4 10:00\nParcel 11111111 delivered to sender Jan 5 10:00"
  expect says("{rows}\nParcel 22222222 in transit").first_items(2)
    == ["11111111 delivered 04 10:00", "11111111 returned 05 10:00"]
}

test "but a digest's return with no date follows no delivery" {
  rows = "Parcel 11111111 delivered Jan 4 10:00\nParcel 22222222 in transit"
  expect says(rows, subject: "Parcel 11111111 returned to sender").first_items(2)
    == ["11111111 returned 04 10:00", "11111111 returned 06 12:00"]
}

test "a delivery back is the last of the events that share its time" {
  expect says(
    "Parcel 11111111\nJan 5 Delivered\nJan 5 Returning to sender\nJan 5 Delivered to sender"
  ) == ["11111111 returning 05 23:59", "11111111 returned 05 23:59", "11111111 returned 05 23:59"]
}

test "a return that only has a day may have been at any time of that day" {
  day = each(5, 6)
  back = "Parcel 11111111\nDelivered, To Original Sender January {day}, 2027"
  same_day = says("{back}\nIt was delivered at 11:20 am on January {day}.")
  expect same_day.has("11111111 returned 0{day} 11:20")
  expect not same_day.any(line => line.contains("delivered"))
  expect says("{back}\nIt was delivered at 11:59 pm on January {day - 1}.")
    .has("11111111 delivered 0{day - 1} 23:59")
}

const counters: List<Text> = ["post office", "postal facility"]

test "a collection at the carrier's counter is a delivery, under any subject that reports it" {
  place = "{each("", "the ", "a ")}{each(counters)}"
  subject =
    each("", "Delivered", "Ready for pickup", "Item Delivered, Individual Picked Up at {place}")
  expect says("Parcel 11111111 was picked up at {place} at 11:20 am on January 5, 2027.", subject)
    == ["11111111 delivered 05 11:20"]
  expect says("Parcel 11111111\nDelivered, Individual Picked Up at {place}")
    == ["11111111 delivered 06 12:00"]
}

test "and as a row of a history" {
  row = "{each("", "Delivered, Individual ")}Picked Up at {each(counters)}"
  history = "{row}\nJan 5 11:20\nAvailable for pickup\nJan 4 09:00"
  expect says("Parcel 11111111\n{history}", subject: each("", "Delivered", "Ready for pickup"))
    == ["11111111 ready_for_pickup 04 09:00", "11111111 delivered 05 11:20"]
}

test "but not before it has happened" {
  before = each("It can be", "It has not been", "Have it", "It's ready to be", "Once it is")
  lines = says("Parcel 11111111\n{before} picked up at the {each(counters)}.")
  expect lines is [line] and not line.contains("delivered")
}

test "and any other pickup is the carrier's" {
  expect says("Parcel 11111111 was picked up{each("", " at your shop", " by the post office")}.")
    == ["11111111 accepted 06 12:00"]
}

test "a promise that a mail program wrapped before the number is still a promise" {
  first_line = "We will send you another email as soon as your parcel with the number"
  expect says("{first_line}\n1Z999AA10123456784 has been delivered.")
    == [`no_status("1Z999AA10123456784")`]
}

// Fills each line as a mail program does.
fn wrapped(paragraph: Str, columns: Int) -> Text {
  var lines = List<Text>(), line = ""
  for word in paragraph.words() {
    if not line.is_empty() and line.size + 1 + word.size > columns {
      lines.push(replace(edit line, ""))
    }

    line.add(if line.is_empty() { "{word}" } else { " {word}" })
  }

  lines.push(line)
  lines.join("\n")
}

const prose: List<Text> = [
  "We will write again as soon as your UPS parcel 1Z999AA10123456784 has been delivered.",
  "We are sorry that we could not get Royal Mail parcel RR123456785GB delivered today.",
  "Parcel 11111111 was delivered in AUSTIN, TX 78701 at 9:15 am on January 4, 2027. Thank you!",
  "Your item 9400 1118 9922 3197 4284 90 departed our USPS facility on Jan. 4 at 9:15 a.m. EST.",
  "Parcel 11111111 was delivered at 11:20 am on 5 January to Original Sender. See www.x.example",
]

// A greeting of each length moves the line's end to every place in the sentence.
test "a paragraph means the same wherever it's wrapped" {
  paragraph = "Dear A{"n".repeat(each(0..60))}. {each(prose)}"
  expect says(wrapped(paragraph, each(65, 72, 78))) == says(paragraph)
}

test "but long rows aren't a paragraph, whatever follows them" {
  bar = each(" ", " | ")
  rows = [
    "Jan 4 08:00{bar}Departed, no signature taken{bar}AUSTIN DISTRIBUTION CENTER",
    "Jan 5 14:15{bar}Delivered to the front desk of the building in AUSTIN TX",
  ].join("\n")
  footer = each("", "\n\nAcme Post thanks you.", "\nIf it's damaged, call us.", "\nAny questions?")
  expect says("Parcel 11111111\n{rows}{footer}")
    == ["11111111 in_transit 04 08:00", "11111111 delivered 05 14:15"]
}

test "a row that's taken for the rest of a sentence still begins with its number" {
  intro = "Here is the latest on each of the parcels that you sent this week"
  expect says("{intro}\n774912345678 Delivered Jan 5 10:00.\n774912345679 In transit Jan 4 10:00.")
    == ["774912345678 delivered 05 10:00", "774912345679 in_transit 04 10:00"]
}

test "a denial or a promise in capitals goes on in the next line too" {
  start = each("NOT", "Not Yet", "NEVER", "Has Not Been", "WILL BE", "Is Being", "WASN'T")
  expect says("Parcel 11111111 {start}\nDELIVERED") == [`no_status("11111111")`]
}

test "a place between the delivery and the sender doesn't hide a return" {
  expect says("Parcel 11111111\nDelivered in Austin to the sender")
    == ["11111111 returned 06 12:00"]
}

test "nor does a list of parcels under a subject that tells of the return" {
  body = "Parcel 11111111 delivered\nParcel 22222222 delivered"
  expect says(body, subject: "Parcels returned to sender")
    == [`unclear("11111111")`, `unclear("22222222")`]
}

test "a delivery to the sender is a return wherever its place and time stand" {
  place = each("in Austin", "in AUSTIN, TX 78701", "at the front desk")
  time = "at 11:20 am on January 5"
  rest = each(
    "{place} to the sender {time}",
    "{place} {time} to the sender",
    "{time} {place} to the original sender",
  )
  expect says("Parcel 11111111 was delivered {rest}.") == ["11111111 returned 05 11:20"]
}

test "but not when something else goes to the sender" {
  rest =
    each("and a note went", "according", "with a copy", "- proof was sent", "; write", "\nWrite")
  expect says("Parcel 11111111 was delivered in Austin {rest} to the sender.")
    == ["11111111 delivered 06 12:00"]
}

const digest_rows: List<Text> = [
  "delivered",
  "delivered Jan 5 10:00",
  "in transit",
  "weighed",
  "returned to sender",
]

test "under a subject that tells of a return, a digest delivers nothing unless it says which parcel came back" {
  rows = [each(digest_rows), each(digest_rows), each(digest_rows)]
  body = List.filled_by(rows.size, at => "Parcel 1111111{at} {rows[at]}").join("\n")
  lines = says(body, subject: each("Parcels returned to sender", "Delivered to the sender"))
  if rows.has("returned to sender") {
    expect lines == says(body)
  } else if rows.all(row => row == "weighed") {
    // The subject is then the list's heading.
    expect lines == List.filled_by(rows.size, at => "1111111{at} returned 06 12:00")
  } else {
    expect not lines.any(line => line.contains("delivered"))
    expect lines.size == rows.size
    expect says(body).all(line => line.contains("delivered") or lines.has(line))
  }
}

// Each is about the parcel whose name replaces the #.
const plain_denials: List<Text> = [
  "# has not been delivered.",
  "# still hasn’t been delivered!",
  "# was never actually delivered to my house",
  "# has not, sadly, been delivered.",
  "# has not been picked up or delivered.",
  "# has yet to be delivered.",
  "# is undelivered.",
  "# could not be delivered.",
  "# won't be delivered today.",
  "# - NOT DELIVERED",
  "# | Delivered: no",
  "# never arrived.",
  "I have not received #.",
  "You didn't deliver #.",
  "# was not delivered, so where is it?",
  "Sorry if I'm wrong, but # was not delivered.",
  "When I got home, # had not been delivered.",
  "# shows as delivered but it wasn't.",
]

test "a subject doesn't deliver a parcel that the body says wasn't delivered" {
  denial = each(plain_denials).replace("#", each("my parcel", "parcel 11111111"))
  rest = each("", "> Your parcel was delivered.", "Date: Jan 5 10:00", "Jan 4 10:00 In transit")
  subject = each("Re: Delivered: parcel 11111111", "Parcel 11111111 delivered Jan 5 10:00")
  expect says("{denial}\n\n{rest}", subject) == [`unclear("11111111")`]
}

test "even if it names no parcel, or only one version of the body has the denial" {
  denial = each(
    "Nothing was delivered.",
    "No parcel has been delivered.",
    "Two packages were not delivered today.",
    "Not delivered",
  )
  bodies: List<Text> = each([denial], ["", denial], [denial, "Parcel 11111111"])
  expect summary(email_with("Parcel 11111111 delivered", bodies)) == [`unclear("11111111")`]
}

test "but it delivers the other parcels that it names" {
  denial = each(plain_denials + ["# - delivery failed"]).replace("#", "parcel 22222222")
  body = each(denial, "Parcel 11111111 was delivered but {denial}")
  lines = says(body, subject: "Delivered: parcels 11111111 and 22222222")
  expect Set.of(lines).keys() == ["11111111 delivered 06 12:00", `unclear("22222222")`]
}

test "unless the denial may be about any of them" {
  (subject, list) = each(
    ("Delivered: parcels 11111111 and 22222222", ""),
    ("Delivered", "Parcel 11111111\nParcel 22222222"),
  )
  denial = "My parcels have not been delivered yet."
  expect says(each("{denial}\n{list}", "{list}\n{denial}"), subject)
    == [`unclear("11111111")`, `unclear("22222222")`]
}

test "a delivery with a time outweighs a denial, but only its own parcel's" {
  denial = each(plain_denials).replace("#", "parcel 11111111")
  delivery =
    each("It was delivered on Jan 5 at 10:00.", "Delivered\nJan 5 10:00\nIn transit\nJan 4 10:00")
  subject = "Parcel 11111111 delivered"
  expect says("{denial}\n\n{delivery}", subject).has("11111111 delivered 05 10:00")
  expect says("{denial}\n\nParcel 22222222 was delivered on Jan 5 at 10:00.", subject)
    == ["22222222 delivered 05 10:00", `unclear("11111111")`]
}

test "a condition, a question, a policy or a denial of something else changes nothing" {
  body = each(
    "If it wasn't delivered, call us.",
    "If you were out, it was not delivered.",
    "Call us {each("if", "in case", "when", "in the event that")} it has not been delivered.",
    "Should it not be delivered, call us.",
    "A parcel is not delivered unless someone signs.",
    "Not delivered?",
    "Was it not delivered, or damaged? Call us.",
    "It may not have been delivered to you in person.",
    "Parcels not delivered within 7 days are refunded.",
    "Replies to this address will not be delivered.",
    "We do not deliver on Sundays.",
    "We have not received your review.",
    "Do not reply - your parcel was delivered.",
    "It was not signed but was delivered.",
    "No signature was needed when it was delivered.",
    "See https://x.example/not-delivered",
  )
  expect says(body, subject: "Delivered: parcel 11111111") == ["11111111 delivered 06 12:00"]
}

test "a digest's subject doesn't make a parcel with another status unclear" {
  rows = "Parcel 11111111 delivered\nParcel 22222222 in transit, not delivered yet"
  expect says("1 parcel was not delivered.\n{rows}", subject: "1 parcel delivered")
    == ["11111111 delivered 06 12:00", "22222222 in_transit 06 12:00"]
}

const missed: List<Text> = [
  "should have been",
  "was supposed to have been",
  "was due to have been",
  "was meant to have been",
  "ought to have been",
  "has yet to have been",
  "was to have been",
  "was planned to have been",
  "was due yesterday to have been",
  "ought really to have already been",
  "was supposed\nto have been",
  "was meant to have been picked up and",
]

test "what was only meant to happen is no event, under any subject" {
  what = each("delivered", "left at the front door", "returned to sender", "out for delivery")
  when = each("", " yesterday", " on January 5 at 10:00")
  subject = "Parcel 11111111{each("", " is delayed", " is on its way")}"
  expect says("It {each(missed)} {what}{when}.", subject) == says("", subject)
}

test "nor does its time go to what did happen" {
  apology = "It {each(missed[1..])} delivered {each("yesterday", "on Monday, January 4 at 10:00")}"
  report = each("it is in transit", "it was delivered on January 5 at 18:00")
  expect says("{apology}, but {report}.", "Parcel 11111111") == says(report, "Parcel 11111111")
}

test "a subject alone doesn't deliver a parcel whose delivery was missed" {
  apology = each("It {each(missed)} delivered yesterday.", "We were meant to have delivered it.")
  expect says(apology, "Re: Delivered: parcel 11111111") == [`unclear("11111111")`]
}

test "but a delivery that was late, or is only worded alike, is still one" {
  body = each(
    "It was supposed to have been delivered yesterday. It has now been delivered.",
    "It was due to have been delivered yesterday, but has now been delivered.",
    "It was due to have been delivered yesterday and has now been delivered.",
    "The parcel that was meant to have arrived earlier was delivered.",
    "Due to the rain it has been delivered to a neighbor.",
    "It is confirmed to have been delivered.",
    "It was delivered. If it should have been delivered elsewhere, call us.",
  )
  expect says(body, "Parcel 11111111{each("", " delivered")}") == ["11111111 delivered 06 12:00"]
  expect says(
    "Call us if it was meant to have been delivered elsewhere.",
    "Parcel 11111111 delivered",
  ) == ["11111111 delivered 06 12:00"]
}

const parcel_names: List<Text> = [
  "",
  " it",
  " your parcel",
  " your Royal Mail package",
  " parcel 11111111",
  " your parcel, 11111111,",
  " the item with tracking number 11111111",
  " your order (#1001) for Ann",
]

const days_and_times: List<Text> = [
  "",
  " today",
  " yesterday",
  " on Monday",
  " earlier this morning",
  " on 1/5",
  " two days ago",
  " by our driver today",
  " on Tuesday, January 5",
  " today at 9:15 a.m.",
  " safely at 9:15 am EST on 5 January 2027",
  " in Leeds on January 5",
]

test "where a parcel was delivered to decides its state, whatever is named before that" {
  (place, state): (Str, State?) = each(
    ("to the sender", :returned),
    ("back to the sender", :returned),
    ("back to you", :returned),
    ("to our depot", none),
    ("back to our local sorting office", none),
    ("to a pickup point", :ready_for_pickup),
    ("to your neighbor", :delivered),
  )
  body = "We have delivered{each(parcel_names)}{each(days_and_times)} {place}."
  reading = reading_of(email_with("Parcel 11111111", [body]))
  expect reading.updates.map(update => update.state) == [state].filter_map(known => known)
  expect reading.problems == if state is none { [Problem.no_status("11111111")] } else { [] }
}

test "nor does a day or a time make a return of a night at the depot" {
  expect says("Parcel 11111111 was returned{each(days_and_times)} to our depot.")
    == [`no_status("11111111")`]
}

test "a return keeps the number and the time that stand before its sender" {
  expect says("We delivered parcel 11111111 on January 5 at 11:20 back to the sender.")
    == ["11111111 returned 05 11:20"]
  expect says("We delivered parcels 11111111 and 22222222 to the sender.")
    == ["11111111 returned 06 12:00", "22222222 returned 06 12:00"]
}

test "a later 'to' that's about something else leaves a delivery alone" {
  rest = each(
    " and sent proof to the sender.",
    " to Ann, next to the depot.",
    " from ACME according to the shipper.",
    " in a box next to the depot.",
    ", so write to the courier with any questions.",
    " in Leeds, please reply to the courier.",
    ". To the courier: thank you.",
    "\nTo contact your courier, call us.",
  )
  subject = "Parcel 11111111{each("", " delivered")}"
  expect says("We delivered{each("", " it", " your parcel today")}{rest}", subject)
    == ["11111111 delivered 06 12:00"]
}

test "a subject alone doesn't deliver a parcel that only reached a depot" {
  depot = "We delivered{each("", " it", " it back")}{each("", " on January 5")} to our depot."
  subject = "Parcel 11111111 delivered{each("", " on Jan 5 at 10:00")}"
  expect says(depot, subject) == [`unclear("11111111")`]
  expect says("Jan 4 10:00 Departed\n{depot}", subject)
    == ["11111111 in_transit 04 10:00", `unclear("11111111")`]
}

test "not even if the body delivers another parcel" {
  body = "Parcel 11111111 was delivered.\nParcel 22222222 was delivered today to our depot."
  expect Set.of(says(body, "Delivered: parcels 11111111 and 22222222")).keys()
    == ["11111111 delivered 06 12:00", `unclear("22222222")`]
  expect says(body, "1 parcel delivered")
    == ["11111111 delivered 06 12:00", `no_status("22222222")`]
}

test "but it does if the parcel went on from there, or the depot is only a possibility" {
  body = each(
    "It was delivered to our depot on January 4. It was delivered today.",
    "If you're out, it is delivered to our depot.",
    "Heavy parcels are delivered to our depot.",
  )
  expect says(body, "Parcel 11111111 delivered") == ["11111111 delivered 06 12:00"]
}
