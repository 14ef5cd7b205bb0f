// Finds tracking numbers. Some carriers' numbers can be told by their shape. Others look like order
// or phone numbers, so they count only where the words around them say what they are, or if
// the shipments file has them.
import time
import ./own_numbers { OwnNumbers }
import ./parcel_words { parcel_word }
import ./passage { Passage }
import ./vocabulary { has_digit }

// `number` is in capitals, without spaces or hyphens. It was written as the words `first..end`.
pub data Found { number: Text, first: Int, end: Int }

pub fn find_all(passage: Passage, own: OwnNumbers) -> List<Found> {
  var found = List<Found>(), at = 0
  while at < passage.words.size {
    is_listed = found.last() is some(previous) and continues_list(passage, previous, at)
    if number_at(passage, at, is_listed) is some(next) {
      at = next.end
      found.push(next)
    } else {
      if own.is_at(passage, at) { found.push(joined(passage, at, at + 1)) }
      at += 1
    }
  }

  found
}

// Returns what may be a number outside a link, whatever is around it. `own_sizes` are those of the
// shipments file's numbers in this email. If it has any, one that the file lacks may be as short as
// they are, or be in groups.
pub fn find_possible(passage: Passage, own_sizes: Set<Int>) -> List<Found> {
  var found = List<Found>(), at = 0
  while at < passage.words.size {
    end = if own_sizes.is_empty() { at + 1 } else { end_of_digit_groups(passage, at) }
    written = passage.text[passage.words[at].start..passage.words[end - 1].end]
    if not passage.words[at].is_in_link
        and written.size >= shortest_number
        and has_enough_digits(written) {
      next = joined(passage, at, end)
      if may_be_number(next.number)
          or (own_sizes.has(next.number.size) and is_plausible(next.number)) {
        found.push(next)
      }
    }

    at = end
  }

  found
}

// Returns where the groups that begin with this word end, or else where the word does.
fn end_of_digit_groups(passage: Passage, first: Int) -> Int {
  var end = first + 1
  if continues_date(passage, first) { return end }
  while passage.follows_one_space(end)
      and is_digit_group(passage, end - 1)
      and is_digit_group(passage, end) {
    end += 1
  }

  end
}

// Returns a number as a person typed it in the form that `find_all` gives.
pub fn normalized(typed: Str) -> Text { typed.replace(" ", "").replace("-", "").upper_ascii() }

// Says whether a number in that form could be a parcel's.
pub fn is_valid(number: Str) -> Bool {
  is_plausible(number) and number.bytes.all(byte => byte.is_letter() or byte.is_digit())
}

fn number_at(passage: Passage, at: Int, is_listed: Bool) -> Found? {
  word = passage.word(at)
  if has_known_shape(word) { return joined(passage, at, at + 1) }
  if passage.words[at].is_in_link or not could_begin_number(passage, at) { return none }

  is_expected = is_listed or is_labeled(passage, at)
  if is_expected or word.starts_with("1z") or word.starts_with("9") {
    if known_shape_in_groups(passage, at) is some(found) { return found }
  }

  if is_expected {
    found = joined(passage, at, end_of_groups(passage, at))
    if is_plausible(found.number) { return found }
  }

  if opens_row(passage, at) and word.is_ascii() and may_be_number(word) {
    return joined(passage, at, at + 1)
  }

  none
}

// Most words can't, and needn't have a label looked up. Letters alone can only stand before a
// hyphen, or begin a known shape, as in "RR 1234 5678 5GB".
fn could_begin_number(passage: Passage, at: Int) -> Bool {
  word = passage.word(at)
  has_digit(word) or passage.gap_before(at + 1) == "-" or word.size <= 2
}

fn joined(passage: Passage, first: Int, end: Int) -> Found {
  var number = ""
  for at in first..end { number.add(passage.word(at).upper_ascii()) }
  Found { number, first, end }
}

fn is_digits(text: [u8]) -> Bool { text.all(byte => byte.is_digit()) }
fn is_letters(text: [u8]) -> Bool { text.all(byte => byte.is_letter()) }

fn has_enough_digits(text: [u8]) -> Bool { text.count(byte => byte.is_digit()) >= 5 }

const shortest_number = 8

fn is_plausible(number: Str) -> Bool {
  number.size >= shortest_number and number.is_ascii() and has_enough_digits(number)
}

// Such a word may be a tracking number even with no label.
fn may_be_number(word: Str) -> Bool {
  word.size >= 10 and word.char_count() >= 10 and has_enough_digits(word)
}

fn has_known_shape(number: [u8]) -> Bool {
  match number.size {
    // The Universal Postal Union's S10, which most national posts use.
    13 => is_letters(number[..2]) and is_digits(number[2..11]) and is_letters(number[11..])
    18 => number[..2].equals_no_case_ascii("1z") and number.is_ascii()  // UPS
    20 | 22 | 26 => number[0] == '9' and is_digits(number)              // USPS
    else => false
  }
}

const longest_group = 4
const most_groups = 9

// Reads a number such as "1Z 999 AA1 01 2345 6784".
fn known_shape_in_groups(passage: Passage, first: Int) -> Found? {
  var longest: Found? = none
  for at in first..min(first + most_groups, passage.words.size) {
    if passage.word(at).size > longest_group { break }
    if at > first and (passage.gap_before(at) != " " or starts_date(passage, at)) { break }
    found = joined(passage, first, at + 1)
    if has_known_shape(found.number) { longest = found }
  }

  longest
}

// Returns where a number such as "7749 1234 5678" or "AB-12345678" ends.
fn end_of_groups(passage: Passage, first: Int) -> Int {
  var end = first + 1
  while end < min(first + most_groups, passage.words.size) {
    is_joined = match passage.gap_before(end) {
      "-" => not starts_date(passage, first)
      " " => is_digit_group(passage, end - 1) and is_digit_group(passage, end)
      else => false
    }

    if not is_joined { break }
    end += 1
  }

  end
}

fn is_digit_group(passage: Passage, at: Int) -> Bool {
  word = passage.word(at)
  word.size <= longest_group and is_digits(word) and not starts_date(passage, at)
}

// A date or a time of day that comes right after a number isn't one of its groups.
pub fn starts_date(passage: Passage, at: Int) -> Bool {
  (word, next) = (passage.word(at), passage.word(at + 1))
  if word.size > 4 or not is_digits(word) or next.is_empty() { return false }
  if next.size <= 2 and passage.gap_before(at + 1) is "-" | "/" | "." | ":" { return true }
  word.size <= 2
    and next.size >= 3
    and time.month_names.any(month => month.lower_ascii().starts_with(next))
}

// Recognizes the 30 of 14:30, or the 5 of 1/5.
pub fn continues_date(passage: Passage, at: Int) -> Bool {
  passage.gap_before(at) != " " and starts_date(passage, at - 1)
}

// Recognizes "tracking number:", "waybill no.", "your parcel" and the like.
fn is_labeled(passage: Passage, at: Int) -> Bool {
  if passage.gap_before(at).has('.') and passage.word(at - 1) is not "no" | "nr" { return false }

  var before = at - 1
  if passage.word(before) is "is" | "are" { before -= 1 }
  if passage.word(before) is "id" | "code" | "reference" {
    return passage.word(before - 1) == "tracking"
  }

  if passage.word(before) is "number" | "numbers" | "no" | "nr" { before -= 1 }
  label = passage.word(before)
  label is "tracking" | "waybill" | "awb" or parcel_word(label)?.is_label == true
}

// A list's numbers are alike, which tells them from a phone number on the line below.
fn continues_list(passage: Passage, previous: Found, at: Int) -> Bool {
  (at == previous.end or (at == previous.end + 1 and passage.word(at - 1) == "and"))
    and joined(passage, at, end_of_groups(passage, at)).number.size == previous.number.size
}

// A table's row begins with its number. One that's alone on its line belongs to the label above it.
fn opens_row(passage: Passage, at: Int) -> Bool {
  at + 1 < passage.words.size
    and passage.words[at].may_open_row
    and passage.gap_before(at + 1).has(' ')
    and passage.words[at + 1].sentence == passage.words[at].sentence
}
