// Finds the times that are written in an email, and turns each into a moment.
import time { Date, TimeOfDay }
import zone { LocalTime, Zone }
import ./local_time
import ./passage { Passage }
import ./places
import ./stamps { ClockTime, Stamp }

// When and where an email was sent. `offset` is the Date header's, from UTC.
pub data Postmark { sent: Moment, offset: Duration?, local: read Zone }

// A time that's well after its email was sent is a forecast. If only a day is written, the event
// may have been as early as `not_before`.
pub type Timing = at(time: Moment, not_before: Moment) | forecast
pub type When = Timing where it is not :at(time, not_before) or not_before <= time

// The words `first..end` give this time.
pub data Found { when: When, first: Int, end: Int }

// `end` is the word after the day's name.
data Day { date: Date, end: Int }

pub fn find_all(passage: Passage, postmark: Postmark) -> List<Found> {
  today = postmark.today()
  var found = List<Found>(), at = 0, last_day: Day? = none
  while at < passage.words.size {
    (stamp, end) = stamp_at(passage, at, today) else {
      last_day = weekday_at(passage, at, today) else last_day
      at += 1
      continue
    }

    if stamp is :day(date) { last_day = Day { date, end } }
    if tells_time(passage, stamp, at) {
      var whole = stamp
      if stamp is :clock(clock)
          and (day_before(passage, at, last_day) else day_after(passage, end, today)) is some(day) {
        whole = :both(day.date, clock)
        if found.last()?.end == day.end { _ = found.pop() }
      }

      first = if stamps.is_weekday(passage.word(at - 1)) { at - 1 } else { at }
      found.push(Found { when: postmark.when(whole), first, end })
    }

    at = end
  }

  found
}

// The year in "5th of January 2027" is this far from the start.
const words_before_a_year = 3

// Says whether a word is part of a date or a time of day, whether or not that's an event's.
pub fn is_in_stamp(passage: Passage, at: Int, postmark: Postmark) -> Bool {
  for first in max(at - words_before_a_year, 0)..=at {
    if stamp_at(passage, first, postmark.today()) is some((_, end)) and end > at { return true }
  }

  false
}

// Returns the stamp that begins with this word, and the word after it.
fn stamp_at(passage: Passage, at: Int, today: Date) -> (Stamp, Int)? {
  if not can_start_time(passage, at) { return none }
  (stamp, rest) = try stamps.read(passage.text[passage.words[at].start..], today)
  (stamp, passage.word_from(passage.text.size - rest.size))
}

fn day_at(passage: Passage, at: Int, today: Date) -> Day? {
  if stamp_at(passage, at, today) is some((:day(date), end)) { return Day { date, end } }
  weekday_at(passage, at, today)
}

// A short name such as "Sun" only counts after "on".
fn weekday_at(passage: Passage, at: Int, today: Date) -> Day? {
  word = passage.word(at)
  if not (word.ends_with("day") or passage.word(at - 1) == "on") { return none }
  Day { date: try stamps.nearest_weekday(word, today), end: at + 1 }
}

// Returns the day in "on Monday at 9:15" or "on 4 January in Austin at 9:15".
fn day_before(passage: Passage, clock: Int, last_day: Day?) -> Day? {
  day = try last_day
  if places.is_place(passage, day.end, clock) { day } else { none }
}

// Returns the day in "at 9:15 on Monday" or "at 9:15 in Austin on 4 January".
fn day_after(passage: Passage, from: Int, today: Date) -> Day? {
  for at in from..min(from + places.most_words, passage.words.size) {
    is_adjacent = at == from or (at == from + 1 and passage.word(from) == "on")
    is_named = passage.word(at - 1) == "on" or passage.word(at) == "yesterday"
    if ((is_adjacent and passage.words[at].sentence == passage.words[from - 1].sentence)
          or (is_named and places.is_place(passage, from, at)))
        and day_at(passage, at, today) is some(day) {
      return day
    }
  }

  none
}

// The end of a span such as 08:00-18:00 isn't a time of its own, and nor is the tail of a number.
fn can_start_time(passage: Passage, at: Int) -> Bool {
  follows_digit = passage.word(at - 1).bytes.last() is some('0'..='9')
  is_attached = follows_digit and passage.gap_before(at) is "-" | ":" | "/" | "."
  not is_attached and not passage.words[at].is_in_link
}

fn tells_time(passage: Passage, stamp: Stamp, first: Int) -> Bool {
  match stamp {
    :both(_, _) => true
    // Without "at", it's likely to be a shop's opening hours.
    :clock(_) => passage.word(first - 1) is "at" | "time"
    // "Today" adds nothing to the email's own date.
    :day(_) => passage.word(first) != "today"
  }
}

// Returns the offset of a time that names no zone, or none if it's local. Servers often stamp their
// mail in UTC wherever they are, so only another offset says where the sender is.
fn Postmark.foreign_offset(self) -> Duration? {
  offset = try @offset
  if offset == 0s or offset == 1s * @local.offset_at(@sent).seconds { none } else { offset }
}

fn Postmark.today(self) -> Date {
  if @foreign_offset() is some(offset) {
    time.date(@sent + offset)
  } else {
    @local.to_local(@sent).date
  }
}

fn Postmark.moment(self, date: Date, clock: ClockTime) -> Moment {
  if (clock.offset else @foreign_offset()) is some(offset) { return date.at(clock.time) - offset }
  local_time.settled(@local.to_moment(LocalTime { date, time: clock.time }))
}

// A time in a zone that was guessed wrongly can seem to be this far ahead.
const zone_slack = 12h

const start_of_day = ClockTime {
  time: TimeOfDay { hour: 0, minute: 0, second: 0, ms: 0 },
  offset: none,
}

const end_of_day = ClockTime {
  time: TimeOfDay { hour: 23, minute: 59, second: 59, ms: 0 },
  offset: none,
}

fn Postmark.when(self, stamp: Stamp) -> When {
  // Nothing happens after the email that reports it.
  claim if result is :at(moment, not_before) { not_before <= moment <= @sent }

  written = match stamp {
    :day(date) if date > @today() => return :forecast
    // A day alone is the latest that it can be, so that a delivery follows that day's other events.
    :day(date) => {
      latest = min(@moment(date, end_of_day), @sent)
      return :at(latest, min(@moment(date, start_of_day), latest))
    }
    :clock(clock) => @moment(@today(), clock)
    :both(date, clock) => @moment(date, clock)
  }

  if written > @sent + zone_slack { return :forecast }
  moment = min(written, @sent)
  :at(moment, moment)
}
