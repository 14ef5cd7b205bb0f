// Returns the times in UTC, for a shop in Berlin and an email sent on 6 January at 12:00 UTC.
fn times(text: Str, offset: Duration? = none) -> List<Text> {
  local = zone.parse_posix("CET-1CEST,M3.5.0,M10.5.0/3") else panic("that's a rule for a zone")
  sent = time.parse("2027-01-06T12:00:00Z") else panic("that's a time")
  find_all(Passage(text), Postmark { sent, offset, local }).map(found => match found.when {
    :at(moment, _) => zone.format("%m-%d %H:%M", moment)
    :forecast => "forecast"
  })
}

test "a written zone comes first, then the sender's, and then the shop's" {
  expect times("Jan 5 10:00 UTC", -5h) == ["01-05 10:00"]
  expect times("Jan 5 10:00", -5h) == ["01-05 15:00"]
  expect times("Jan 5 10:00", each(none, 0h, 1h)) == ["01-05 09:00"]
}

test "a local time from before the clocks changed keeps its own offset" {
  expect times("2026-10-01 10:00", 1h) == ["10-01 08:00"]
}

test "a day alone is as late as it can be" {
  expect times("on Jan 5, and Jan 6") == ["01-05 22:59", "01-06 12:00"]
}

test "a time alone is on the sender's day" {
  expect times("at 9:30 am") == ["01-06 08:30"]
  expect times("at 00:30", 13h) == ["01-06 11:30"]
}

test "nothing happens after its email" {
  expect times("Jan 6 15:00") == ["01-06 12:00"]
  expect times(each("Jan 7", "Jan 7 09:00", "9999-12-31 23:59 -1400")) == ["forecast"]
}

test "opening hours, addresses and links aren't times" {
  expect times("Open 08:00-18:00 today, 5 May Street, https://x.example/2027/01/05").is_empty()
}
