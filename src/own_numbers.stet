// The tracking numbers in the owner's shipments file, which an email needn't label.
import ./passage { Passage }
import ./vocabulary { has_digit, is_long_number }

// They're in lower case, as a passage is.
pub type OwnNumbers { sorted: List<Text> }

pub fn OwnNumbers.new(numbers: [Text]) -> OwnNumbers {
  OwnNumbers { sorted: numbers.map(number => number.lower_ascii()).sorted() }
}

// Returns the first number that begins with this text, which is the text itself if that's one.
fn OwnNumbers.first_with_prefix(self, prefix: Str) -> Str? {
  number = try @sorted.get(@sorted.partition_point(number => number[..] < prefix))
  if number.starts_with(prefix) { number } else { none }
}

pub fn OwnNumbers.has(self, number: Str) -> Bool {
  lower = number.lower_ascii()
  @first_with_prefix(lower) == lower
}

// Says whether a word is one of the numbers, and isn't part of a longer one.
pub fn OwnNumbers.is_at(self, passage: Passage, at: Int) -> Bool {
  if @sorted.is_empty() { return false }
  word = passage.word(at)
  is_long_number(word) and @first_with_prefix(word) == word and is_detached(passage, at, at + 1)
}

// Returns each run of several words, `first..end`, that spells one of the numbers.
pub fn OwnNumbers.find_in_groups(self, passage: Passage) -> List<(Int, Int)> {
  var found = List<(Int, Int)>(), at = 0
  if @sorted.is_empty() { return found }
  while at < passage.words.size {
    if @end_of_groups(passage, at) is some(end) and is_detached(passage, at, end) {
      found.push((at, end))
      at = end
    } else {
      at += 1
    }
  }

  found
}

// Returns where the longest of the numbers that begin with this word ends.
fn OwnNumbers.end_of_groups(self, passage: Passage, first: Int) -> Int? {
  if passage.words[first].is_in_link or @first_with_prefix(passage.word(first)) is none {
    return none
  }

  var spelled = "{passage.word(first)}", end = first + 1, longest: Int? = none
  while passage.follows_one_space(end) {
    spelled.add(passage.word(end))
    end += 1
    number = @first_with_prefix(spelled) else break
    if number == spelled { longest = end }
  }

  longest
}

fn is_detached(passage: Passage, first: Int, end: Int) -> Bool {
  not is_attached(passage.gap_before(first), passage.word(first - 1))
    and not is_attached(passage.gap_before(end), passage.word(end))
}

// Recognizes the rest of "AB-12345678", "12345678-01" or "12345678.50".
fn is_attached(gap: Str, neighbor: Str) -> Bool {
  match gap {
    "-" => has_digit(neighbor) or 1 <= neighbor.size <= 4
    "." => neighbor.get(0) is some('0'..='9')
    else => false
  }
}
