// The tracking numbers in the owner's shipments file, which an email needn't label.
import ./hedges { has_digit }
import ./passage { Passage }

// They're in lower case, as a passage is.
pub type OwnNumbers { sorted: List<Text> }

pub fn OwnNumbers.new(numbers: [Text]) -> OwnNumbers {
  OwnNumbers { sorted: numbers.map(number => number.lower_ascii()).sorted() }
}

// Returns the first number that begins with this text, which is the text itself if that's one.
fn OwnNumbers.first_with_prefix(self, prefix: Str) -> Str? {
  number = try @sorted.get(@sorted.partition_point(number => number[..] < prefix))
  if number.starts_with(prefix) { number } else { none }
}

// Says whether a word is one of the numbers, and isn't part of a longer one.
pub fn OwnNumbers.is_at(self, passage: Passage, at: Int) -> Bool {
  word = passage.word(at)
  @first_with_prefix(word) == word
    and not is_attached(passage.gap_before(at), passage.word(at - 1))
    and not is_attached(passage.gap_before(at + 1), passage.word(at + 1))
}

// Recognizes the rest of "AB-12345678", "12345678-01" or "12345678.50".
fn is_attached(gap: Str, neighbor: Str) -> Bool {
  match gap {
    "-" => has_digit(neighbor) or 1 <= neighbor.size <= 4
    "." => neighbor.get(0) is some('0'..='9')
    else => false
  }
}
