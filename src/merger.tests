import ./helpers { built_in_terms, day }

// Merges emails, each a day and a subject, on day 10.
fn merged(emails: [(Int, Str)]) -> Merger {
  terms = built_in_terms()
  var merger = Merger(day(10))
  for (sent, subject) in emails {
    merger.add(
      Email { sender: "", subject, sent: day(sent), bodies: [], damage: none },
      terms,
      Zone.new_utc(),
    )
  }

  merger
}

test "a late email can change which of the others make sense" {
  early: List<(Int, Str)> = [(1, "Parcel 11111111 accepted"), (3, "Parcel 11111111 in transit")]
  expect merged(early).parcels()[0].journey.state == :in_transit

  journey = merged(early + [(2, "Parcel 11111111 delivered")]).parcels()[0].journey
  expect journey.state == :delivered
  expect journey.steps.map(step => (step.event.email, step.flagged_in))
    == [(1, none), (3, none), (2, :delivered)]
}

test "an update from the future is noted, and not applied" {
  merger = merged([(10, "Parcel 11111111 accepted"), (11, "Parcel 11111111 delivered")])
  expect merger.parcels()[0].journey.state == :accepted
  expect merger.notes is [Note { email: 2, oddity: :in_the_future(_) }]
}

test "an email that says nothing is noted" {
  merger = merged([(1, "Our new prices")])
  expect merger.parcels().is_empty()
  expect merger.notes == [Note { email: 1, oddity: :unread(:no_number) }]
  expect merger.source(1).subject == "Our new prices"
}

test "an event was first told by its earliest email, wherever that is in the mailbox" {
  subject = "Parcel 11111111 accepted on 1970-01-02 at 00:00"
  (first, second) = each((3, 5), (5, 3))
  tellings = merged([(first, subject), (second, subject)]).tellings
  update = Update { parcel: "11111111", state: :accepted, time: day(1) }
  expect tellings.was_told_before(update, day(3) + 1s)
  expect not tellings.was_told_before(update, day(3))
  expect not tellings.was_told_before(Update { ..update, state: :in_transit }, day(9))
}
