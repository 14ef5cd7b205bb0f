import zone { Zone }
import ./email { Email }
import ./helpers { built_in_terms, day }
import ./shipments { Shipment }

table Status | phrase: Str {
  label      | "Label created"
  accepted   | "Accepted"
  in_transit | "In transit"
  delayed    | "Delayed"
  ready      | "Ready for pickup"
}

fn mail(status: Status, dated: Int, sent: Int) -> Email {
  subject = "Parcel 11111111: {status.phrase} on 1970-01-0{dated + 1} at 00:00"
  Email { sender: "", subject, sent: day(sent), bodies: [], damage: none }
}

// Rule 5, tried on every small mailbox. The notice is the latest email, and may have any date.
test "a delay notice never takes a parcel off the stuck list" {
  terms = built_in_terms()
  var shipments = Shipments(), merger = Merger(day(4))
  closed = each(none, day(1))
  shipments.add("11111111", Shipment { orders: Set(), shipped: day(each(0, 3)), closed })
  for sent in [0, each(2, 3)] {
    if each(true, false) {
      merger.add(mail(each(Status.all), sent, sent), terms, Zone.new_utc())
    }
  }

  was_stuck = is_stuck(merger, shipments)
  merger.add(mail(:delayed, each(0..=4), 4), terms, Zone.new_utc())
  expect is_stuck(merger, shipments) or not was_stuck
}

fn is_stuck(merger: Merger, shipments: Shipments) -> Bool {
  all(merger, shipments, none)[0].place(merger.now, 48h) == :listed(:stuck)
}
