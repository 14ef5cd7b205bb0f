import zone

fn ClockTime.shown(self) -> Text {
  offset = @offset.map(offset => " {offset.seconds() / 60}") else ""
  "{@time.hour}:{@time.minute.zero_pad(2)}:{@time.second.zero_pad(2)}{offset}"
}

// Shows what's read on 6 January 2027, with any offset in minutes, and then the rest after a |.
fn shown(text: Str) -> Text {
  (stamp, rest) = read(text, Date { year: 2027, month: 1, day: 6 }) else return "none"
  match stamp {
    :day(date) => "{date}|{rest}"
    :clock(clock) => "{clock.shown()}|{rest}"
    :both(date, clock) => "{date} {clock.shown()}|{rest}"
  }
}

test "each way to write a date gives the same day" {
  date = each(
    "2027-01-05",
    "2027/1/5",
    "01/05/2027",
    "05/01/2027",
    "5/1/27",
    "05.01.2027",
    "january 5, 2027",
    "jan. 5th",
    "5 jan 2027",
    "5th of january",
    "05-jan-27",
    "05-jan-2027",
    "yesterday",
  )
  expect shown("{date} in leeds") == "2027-01-05| in leeds"
}

test "a missing year is the nearest" {
  expect shown("dec 30") == "2026-12-30|"
  expect shown("jan 9") == "2027-01-09|"
  expect shown("jan 5, 1600 high st") == "2027-01-05|, 1600 high st"
}

test "a date and a time are read in either order" {
  expect shown(
    each(
      "2027-01-05t14:15",
      "2027-01-05 | 14:15",
      "jan 5, 2027 at 2:15 pm",
      "2:15 p.m. on tuesday, january 5",
      "01/05/2027\ndelivery time: 2:15pm",
    )
  ) == "2027-01-05 14:15:00|"
}

test "12 am is midnight, and 12 pm is noon" {
  expect shown("12:05 am") == "0:05:00|"
  expect shown("12pm") == "12:00:00|"
  expect shown("2:15 amsterdam") == "2:15:00| amsterdam"
}

test "a zone or an offset after a time is read, unlike a span's end or a place" {
  expect shown("2027-01-05t14:15:30.250z") == "2027-01-05 14:15:30 0|"
  expect shown("2027-01-05t14:15-05:00") == "2027-01-05 14:15:00 -300|"
  expect shown(each("14:15 -0500", "2:15 pm est", "14:15 utc-5")) == "14:15:00 -300|"
  expect shown("14:15 +05:30") == "14:15:00 330|"
  expect shown("09:00-12:00") == "9:00:00|-12:00"
  expect shown("09:00 west ham") == "9:00:00| west ham"
}

// A wrong offset would put an event on the wrong side of another carrier's.
test "each named zone has its own offset" {
  (name, hours) = each(
    ("gmt", 0),
    ("bst", 1),
    ("cet", 1),
    ("cest", 2),
    ("edt", -4),
    ("est", -5),
    ("cdt", -5),
    ("cst", -6),
    ("mdt", -6),
    ("mst", -7),
    ("pdt", -7),
    ("pst", -8),
  )
  expect shown("14:15 {name}") == "14:15:00 {60 * hours}|"
  expect shown("12:15 a.m. {name}") == "0:15:00 {60 * hours}|"
}

test "an impossible offset is left unread" {
  offset = each("+1500", "-01:60")
  expect shown("14:15 {offset}") == "14:15:00| {offset}"
}

test "other text isn't a time" {
  expect shown(each("", "5", "feb 30", "13/13/2027", "25:00", "1.2.3", "may", "5 marbles", "5é"))
    == "none"
}

test "what's written reads back" (date: Date, clock: TimeOfDay) {
  if date.year < 2000 { return }  // An earlier year is taken for a house number.
  pattern = each("%FT%T", "%B %-d, %Y at %-I:%M:%S %p", "%T on %a %d %b %Y", "%d.%m.%Y %T")
  text = zone.format(pattern, date.at(clock)).lower_ascii()
  expect read(text, date) is some((:both(day, found), ""))
    and day == date
    and found.time == TimeOfDay { ..clock, ms: 0 }
}
