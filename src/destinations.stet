// Finds the "to" that says where a parcel was taken. Details may stand before it, which name the
// parcel, a day, a time or a place, as in "We delivered it today in Leeds to the sender".
import time
import ./event_times { Found }
import ./parcel_words { parcel_word }
import ./passage { Passage }
import ./phrases { Mention }
import ./places
import ./stamps
import ./vocabulary { has_digit, is_adverb, is_auxiliary, is_long_number }

// The details are seldom more words than this.
const most_words = 30

// `times` are all the passage's, in order.
pub fn find_to(passage: Passage, mention: Mention, times: [Found]) -> Int? {
  if passage.word(mention.end - 1) == "to" { return mention.end - 1 }
  var at = mention.end
  while passage.word(at) != "to" {
    if at >= min(mention.end + most_words, passage.words.size) { return none }
    at = try (end_of_time(at, times) else end_of_detail(passage, at))
  }

  if is_about_something_else(passage, at) { none } else { at }
}

fn opens_sentence(passage: Passage, at: Int) -> Bool {
  passage.words[at].sentence != passage.words[at - 1].sentence
}

// A "to" may open the next line of a form, but not a sentence such as "To contact your courier".
fn is_about_something_else(passage: Passage, to: Int) -> Bool {
  before = passage.word(to - 1)
  before is "next" | "close" | "adjacent" | "prior" | "according" | "due" | "owing" | "thanks"
    or before is "reply" | "write" | "speak" | "talk" | "addressed"
    or passage.word(to - 2) == "thank"
    or (opens_sentence(passage, to)
      and (passage.gap_before(to).has('.') or is_determiner(passage.word(to + 2))))
}

// A time may have a word such as "on" before it, and may be on a line of its own.
fn end_of_time(from: Int, times: [Found]) -> Int? {
  next = try times.get(times.partition_point(found => found.first < from))
  if next.first <= from + 1 { next.end } else { none }
}

// Returns the word after the detail that begins at `from`, if one does.
fn end_of_detail(passage: Passage, from: Int) -> Int? {
  if opens_sentence(passage, from) or passage.gap_before(from).has(';') { return none }
  if end_of_place(passage, from) is some(end) { return end }
  word = passage.word(from)
  runs_on = passage.gap_before(from) is " " | ") " or is_long_number(passage.word(from - 1))
  if runs_on and (is_determiner(word) or word is "for" | "from" | "by") {
    return end_of_name(passage, from + 1)
  }

  if helps_name_parcel(passage, from) or helps_say_when(passage, from) or word == "back" {
    from + 1
  } else {
    none
  }
}

// Skips a place, if a "to" follows it.
fn end_of_place(passage: Passage, from: Int) -> Int? {
  for at in from..from + places.most_words {
    if passage.word(at) == "to" and places.is_place(passage, from, at) { return at }
  }

  none
}

// As in "your Royal Mail parcel" or "for Ann Smith".
const words_in_a_name = 3

fn end_of_name(passage: Passage, from: Int) -> Int {
  var at = from
  while at < min(from + words_in_a_name, passage.words.size) and passage.gap_before(at) == " " {
    word = passage.word(at)
    if word is "to" | "and" | "but" | "in" | "at" | "on" | "with" | "for" | "from" | "by"
        or is_auxiliary(word) {
      break
    }

    at += 1
  }

  at
}

fn is_determiner(word: Str) -> Bool { word is "the" | "a" | "your" | "our" | "this" | "these" }

fn helps_name_parcel(passage: Passage, at: Int) -> Bool {
  (before, next) = (passage.word(at - 1), passage.word(at + 1))
  match passage.word(at) {
    "it" | "them" | "both" | "all" | "tracking" | "number" | "numbers" | "no" | "id" => true
    "with" => next is "tracking" | "number" or passage.word(at + 2) is "tracking" | "number"
    "and" =>
      is_long_number(before) and (is_long_number(next) or is_long_number(passage.word(at + 2)))
    word => parcel_word(word) is not none or has_digit(word)
  }
}

// These cover the days and times that don't date an event, such as "today" or "on Monday".
fn helps_say_when(passage: Passage, at: Int) -> Bool {
  word = passage.word(at)
  word is "on" | "at" | "of" | "this" | "last" | "early" | "earlier" | "late" | "again"
    or word is "yesterday" | "morning" | "afternoon" | "evening" | "night" | "tonight" | "overnight"
    or word is "noon" | "midday" | "week" | "am" | "pm" | "around" | "about"
    or [at, at + 1, at + 2].any(near => passage.word(near) == "ago")
    or is_adverb(word)
    or stamps.is_weekday(word)
    or time.month_names.any(month => month.equals_no_case_ascii(word))
}
