// Reads a date, a time of day or both from the start of some lower-case text. Each reader returns
// what it read, and the text that's left.
import time { Date, TimeOfDay }

pub data ClockTime {
  time: TimeOfDay,
  offset: Duration?,  // From UTC, if a zone was written.
}

pub type Stamp = day(Date) | clock(ClockTime) | both(Date, ClockTime)

// `today` is the day that the text was written.
pub fn read(text: Str, today: Date) -> (Stamp, Str)? {
  if read_date(text, today) is some((date, rest)) {
    is_iso = rest.starts_with("t")
    (clock, after) = read_clock(if is_iso { rest[1..] } else { after_filler(rest) }, is_iso)
      else return (:day(date), rest)
    return (:both(date, clock), after)
  }

  (clock, rest) = try read_clock(text, is_iso: false)
  (date, after) = read_date(after_filler(rest), today) else return (:clock(clock), rest)
  (:both(date, clock), after)
}

const digits = ascii_set("0123456789")
const letters = ascii_set_where(c => c is 'a'..='z')
const punctuation = ascii_set(" \n,.:|-@")

fn split_run(text: Str, set: AsciiSet) -> (Str, Str) {
  end = text.skip(0, set)
  (text[..end], text[end..])
}

fn read_number(text: Str, fewest_digits: Int, most_digits: Int) -> (Int, Str)? {
  (run, rest) = split_run(text, digits)
  if not (fewest_digits <= run.size <= most_digits) { return none }
  (try run.to_int(), rest)
}

const weekdays = ["monday", "tuesday", "wednesday", "thursday", "friday", "saturday", "sunday"]

fn abbreviates(word: Str, name: Str) -> Bool { word.size >= 3 and name.starts_with(word) }

pub fn is_weekday(word: Str) -> Bool { weekdays.any(name => abbreviates(word, name)) }

// Returns the nearest day that has this name.
pub fn nearest_weekday(word: Str, today: Date) -> Date? {
  index = try weekdays.find_where(name => abbreviates(word, name))
  today.plus_days((index + 1 - today.weekday() + 3).floor_mod(7) - 3)
}

// Skips what may stand between a date and its time, such as ", at" or a line's label "time:".
fn after_filler(text: Str) -> Str {
  var rest = text
  loop {
    rest = split_run(rest, punctuation).1
    (word, after) = split_run(rest, letters)
    if not (word is "at" | "on" | "date" | "time" | "delivery" or is_weekday(word)) { return rest }
    rest = after
  }
}

fn read_date(text: Str, today: Date) -> (Date, Str)? {
  (word, rest) = split_run(text, letters)
  if word == "today" { return (today, rest) }
  if word == "yesterday" { return (try today.plus_days(-1), rest) }
  if not word.is_empty() { return read_month_first(text, today) }
  read_numeric_date(text, today) else read_day_first(text, today)
}

// An email is about the days around it, which settles a missing year, and whether 01/05 is in May.
fn nearest(candidates: [Date?], today: Date) -> Date? {
  candidates.filter_map(date => date).min_by(date => time.days_between(date, today).abs())
}

// Reads 2027-01-05, 05.01.2027, 01/05/2027 or 5/1/27.
fn read_numeric_date(text: Str, today: Date) -> (Date, Str)? {
  (first, after_first) = try read_number(text, 1, 4)
  separator = after_first.first_bytes(1)
  if separator is not "-" | "/" | "." { return none }
  (second, after_second) = try read_number(after_first[1..], 1, 2)
  (third, rest) = try read_number(try after_second.strip_prefix(separator), 1, 4)
  if text.size - after_first.size == 4 { return (try Date.of(first, second, third), rest) }

  year = match after_second.size - rest.size - 1 {
    2 => 2000 + third
    4 => third
    else => return none
  }

  month_first = if separator == "." { none } else { Date.of(year, first, second) }
  (try nearest([Date.of(year, second, first), month_first], today), rest)
}

// Reads "january 5th, 2027" or "jan. 5".
fn read_month_first(text: Str, today: Date) -> (Date, Str)? {
  (month, after_month) = try read_month(text)
  (day, rest) = try read_day(try after_month.strip_prefix(" "))
  with_year(month, day, rest, today)
}

// Reads "5 jan 2027", "5th of january" or "05-jan-27".
fn read_day_first(text: Str, today: Date) -> (Date, Str)? {
  (day, after_day) = try read_day(text)
  (month, rest) = try read_month(
    try (after_day.strip_prefix(" of ")
      else after_day.strip_prefix(" ")
      else after_day.strip_prefix("-"))
  )
  with_year(month, day, rest, today)
}

fn read_month(text: Str) -> (Int, Str)? {
  (word, rest) = split_run(text, letters)
  if word.size < 3 { return none }

  // Every word of an email comes here, and its first letter rules out most months quickly.
  index = try time.month_names.find_where(name => {
    name[0].lower_ascii() == word[0] and name.first_bytes(word.size).equals_no_case_ascii(word)
  })

  (index + 1, if word.size < time.month_names[index].size { rest.trim_prefix(".") } else { rest })
}

fn read_day(text: Str) -> (Int, Str)? {
  (day, after_day) = try read_number(text, 1, 2)
  (suffix, rest) = split_run(after_day, letters)
  if suffix is "" | "st" | "nd" | "rd" | "th" { (day, rest) } else { none }
}

// Reads the year after a month and a day, or works it out.
fn with_year(month: Int, day: Int, text: Str, today: Date) -> (Date, Str)? {
  if text.strip_prefix("-") is some(short) and read_number(short, 2, 2) is some((year, rest)) {
    return (try Date.of(2000 + year, month, day), rest)
  }

  // A house number may follow a date too.
  written = text.trim_prefix(",").trim_prefix(" ").trim_prefix("-")
  if read_number(written, 4, 4) is some((year, rest)) and year >= 2000 {
    return (try Date.of(year, month, day), rest)
  }

  if starts_with_street(text) { return none }
  (try nearest([-1, 0, 1].map(shift => Date.of(today.year + shift, month, day)), today), text)
}

// The day and the month in "12 August Drive" are an address.
fn starts_with_street(text: Str) -> Bool {
  word = split_run(text.strip_prefix(" ") else return false, letters).0
  word is "street" | "st" | "road" | "rd" | "drive" | "dr" | "lane" | "avenue" | "ave"
    or word is "close" | "court" | "place" | "way"
}

// Reads 14:05, 14:05:30+01:00, "2:05 p.m. est" or 2pm.
fn read_clock(text: Str, is_iso: Bool) -> (ClockTime, Str)? {
  (hour, after_hour) = try read_number(text, 1, 2)
  minute = read_sixtieths(after_hour)
  second = read_sixtieths(minute?.1 else after_hour)
  var rest = second?.1 else minute?.1 else after_hour
  if second is not none
      and rest.strip_prefix(".") is some(fraction)
      and fraction.skip(0, digits) > 0 {
    rest = split_run(fraction, digits).1
  }

  var hour_of_day = hour
  if hour <= 12 and read_half_of_day(rest) is some((start, after)) {
    hour_of_day = start + hour % 12
    rest = after
  } else if minute is none {
    return none
  }

  time_of_day = try TimeOfDay.of(hour_of_day, minute?.0 else 0, second?.0 else 0)

  // 09:00-12:00 is a span of time, and not a time with an offset.
  is_span = rest.starts_with("-") and not is_iso and second is none
  if not is_span and read_zone(rest) is some((offset, after)) {
    return (ClockTime { time: time_of_day, offset }, after)
  }

  (ClockTime { time: time_of_day, offset: none }, rest)
}

fn read_sixtieths(text: Str) -> (Int, Str)? { read_number(try text.strip_prefix(":"), 2, 2) }

// Returns the hour at which that half of the day starts.
fn read_half_of_day(text: Str) -> (Int, Str)? {
  marker = text.trim_prefix(" ")
  if marker.strip_prefix("a.m") is some(rest) { return (0, rest.trim_prefix(".")) }
  if marker.strip_prefix("p.m") is some(rest) { return (12, rest.trim_prefix(".")) }
  match split_run(marker, letters) {
    ("am", rest) => (0, rest)
    ("pm", rest) => (12, rest)
    else => none
  }
}

// Names that could begin a place, as WEST does, are left out.
table hours_from_utc(zone: Str) -> Int? {
  "z" or "utc" or "gmt" => 0
  "bst" or "cet"        => 1
  "cest"                => 2
  "edt"                 => -4
  "est" or "cdt"        => -5
  "cst" or "mdt"        => -6
  "mst" or "pdt"        => -7
  "pst"                 => -8
  else                  => none
}

fn read_zone(text: Str) -> (Duration, Str)? {
  written = text.trim_prefix(" ").trim_prefix("(")
  (name, rest) = split_run(written, letters)
  if name.is_empty() { return read_offset(written) }
  hours = try hours_from_utc(name)
  if hours == 0 and read_offset(rest) is some(offset) { return offset }
  (1h * hours, rest)
}

// Reads +01:00, -0500 or +1.
fn read_offset(text: Str) -> (Duration, Str)? {
  sign = match text.first_bytes(1) {
    "+" => 1
    "-" => -1
    else => return none
  }

  (hours, minutes, rest) = if read_number(text[1..], 4, 4) is some((both, after)) {
    (both / 100, both % 100, after)
  } else {
    (whole, after) = try read_number(text[1..], 1, 2)
    part = read_sixtieths(after)
    (whole, part?.0 else 0, part?.1 else after)
  }

  if hours > 14 or minutes > 59 { return none }
  ((1h * hours + 1m * minutes) * sign, rest)
}
