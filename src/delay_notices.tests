// Emails that say a parcel is late or hasn't moved.
import ./helpers { email_with, says, summary }
import ./states { State }
import ./wording

test "a notice that a parcel is late or hasn't moved is a delay, and no progress" {
  notice = each(
    "is still in transit",
    "is STILL IN-TRANSIT",
    "remains in transit",
    "is delayed in transit",
    "is stuck in transit",
    "has been in transit since Jan 2",
    "is still in transit since Jan 2",
  )
  (report, time) = each(
    ("It {notice}.", "06 12:00"),
    ("Jan 5 10:00 | It {notice}", "05 10:00"),
    ("It {notice} | Jan 5 10:00", "05 10:00"),
  )
  subject = each("", "In transit", "On its way", "Your order has shipped", "It {notice}")
  expect says(report, "Parcel 11111111. {subject}") == ["11111111 delayed {time}"]
}

test "the time that a wait began isn't the notice's" {
  notice = each("In transit since", "Still in transit since", "Remains in transit since")
  start = each(
    " January 2",
    " Saturday, January 2, 2027 at 9:15 am",
    " last Monday at 9:15",
    " it left our depot in Leeds on 2 January",
    ":\nJanuary 2",
  )
  expect says("Parcel 11111111\n{notice}{start}") == ["11111111 delayed 06 12:00"]
}

test "a plain 'in transit', or a scan after 'since', is still a scan" {
  expect says("Parcel 11111111 is in transit.") == ["11111111 in_transit 06 12:00"]
  expect says("Parcel 11111111 has been in transit since it departed on Jan 2 at 10:00.")
    == ["11111111 in_transit 02 10:00", "11111111 delayed 06 12:00"]
}

test "a delay notice is read as if any other state with no time of its own weren't there" {
  phrase = each(
    State.all
      .filter(state => state != :delayed)
      .flat_map(state => wording.phrases_for(state).first_items(2))
  )
  line = each("{phrase}", "It is {phrase} today.", "{phrase} on January 9.")
  rest = each("", "Date: Jan 5 10:00", "Jan 4 10:00 Departed")
  subject = "Parcel 11111111 is {each("delayed", "still in transit")}"
  expect says("{line}\nWe are sorry.\n{rest}", subject) == says("We are sorry.\n{rest}", subject)
}

const small_print: List<Text> = [
  "Undeliverable items are held for 14 days.",
  "We are working to have it out for delivery as quickly as possible.",
  "You can ask for Return to Sender in your account.",
]

test "a delay notice's small print doesn't take a time from the history beside it" {
  history = each(
    "Jan 2 10:00\nIn transit\nJan 5 10:00\nDelayed",
    "Delayed\nJan 5 10:00\nIn transit\nJan 2 10:00",
    "Delayed\nJan 4 10:00\nDelayed\nJan 5 10:00",
  )
  (line, subject) = (each(small_print), "Parcel 11111111 is delayed")
  expect says(each("{line}\n{history}", "{history}\n{line}"), subject) == says(history, subject)
}

test "a delay notice's small print doesn't keep the HTML from being read" {
  plain = "Parcel 11111111\n{each(small_print)}"
  expect summary(email_with("Delayed", [plain, "Parcel 11111111 delayed on Jan 5 at 10:00"]))
    == ["11111111 delayed 05 10:00"]
}

test "every state that a delay notice dates is an event" {
  state = each(State.all)
  phrase = wording.phrases_for(state)[0]
  body = each("{phrase} on January 5 at 10:00.", "Jan 4 10:00\nDelayed\nJan 5 10:00\n{phrase}")
  expect says(body, "Parcel 11111111 is delayed").has("11111111 {state.name} 05 10:00")
}

test "a delivery that a delay notice dates is a return, if it also says that that was to the sender" {
  body = "It was delivered on Jan 5 at 10:00. It was delivered to the sender."
  expect says(body, "Parcel 11111111 is delayed") == ["11111111 returned 05 10:00"]
}

test "a state needs no time under another subject than a delay, or in an email about several parcels" {
  body = "Parcel 11111111 is out for delivery."
  event = "11111111 out_for_delivery 06 12:00"
  expect says(body, each("Update", "On its way", "On its way, but delayed")) == [event]
  expect says("{body}\nParcel 22222222 is delayed.", "Delayed").has(event)
}
