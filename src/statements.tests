import time
import zone { Zone }
import ./helpers { built_in_terms }

fn When.shown(self) -> Text {
  if self is :at(moment, _) { zone.format("@%d %H:%M", moment) } else { "@forecast" }
}

// Shows each statement that says something, in an email sent on 6 January at 12:00.
fn shown(text: Str) -> List<Text> {
  local = Zone.new_utc()
  sent = time.parse("2027-01-06T12:00:00Z") else panic("that's a time")
  read(text, built_in_terms(), Postmark { sent, offset: none, local })
    .map(statement => {
      var parts = copy statement.numbers
      for status in statement.statuses {
        parts.push("{status.state.name}{status.when.map(when => when.shown()) else ""}")
      }

      if statement.loose_time is some(when) { parts.push(when.shown()) }
      parts.join(", ")
    })
    .filter(line => not line.is_empty())
}

test "a status takes the time in its sentence, before it or after it" {
  expect shown("On Jan 5 at 9:00 parcel 11111111 was delivered") == ["11111111, delivered@05 09:00"]
  expect shown("Picked up Jan 2 at 10:00 and delivered Jan 5 at 9:00. In transit.")
    == ["accepted@02 10:00, delivered@05 09:00", "in_transit"]
  expect shown("It was picked up on Jan 2 at 10:00, and has been delivered")
    == ["accepted@02 10:00, delivered"]
}

test "a time may run over two lines" {
  expect shown("Jan 5\n09:00 Delivered") == ["delivered@05 09:00"]
}

test "the time of the order or of the expected arrival isn't the event's" {
  expect shown(
    each(
      "Your order of Jan 2 is in transit",
      "The items that you ordered on Jan 2 are in transit",
      "In transit, with estimated delivery on Friday, Jan 8",
      "In transit\nOrder date: Jan 2",
      "In transit, order date Jan 2",
      "In transit\nShip date: Jan 2",
      "In transit\nOriginal estimate\nSaturday, Jan 2",
      "In transit\nOur terms changed on Jan 1, 2020",
      "In transit\nJan 4 10:00 Weighed",
    )
  ) == ["in_transit"]
}

test "a time on its own line is loose" {
  expect shown(each("Delivery date: Jan 5\nDelivery time: 9:00", "Tue, 5 Jan 2027 09:00"))
    == ["@05 09:00"]
}
