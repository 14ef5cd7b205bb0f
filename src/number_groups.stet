// Makes one word of each number from the shipments file that's written in groups, as in "7749 1234
// 5678". Then no group can pass for a year, and the sentence reads as it would without the spaces.
import ./event_times { Postmark }
import ./own_numbers { OwnNumbers }
import ./passage { Passage }
import ./tracking
import ./vocabulary { has_digit, is_long_number }

pub fn joined(take passage: Passage, own: OwnNumbers, postmark: Postmark) -> Passage {
  spelled = own.find_in_groups(passage)
  if spelled.is_empty() { return passage }

  var in_numbers = Set<Int>()
  for found in tracking.find_all(passage, own) {
    for at in found.first..found.end { in_numbers.add(at) }
  }

  whole = spelled.filter(((first, end)) => {
    has_more_before =
      passage.follows_one_space(first) and is_group(passage, first - 1, in_numbers, postmark)
    has_more_after = passage.follows_one_space(end) and is_group(passage, end, in_numbers, postmark)
    not (has_more_before or has_more_after)
  })

  passage.with_joined(whole)
}

// Says whether a word beside a number's groups would make a longer number of them. One without a
// digit only does if it's already in a number, as the ends of "RR 123 456 785 GB" are.
fn is_group(passage: Passage, at: Int, in_numbers: Set<Int>, postmark: Postmark) -> Bool {
  word = passage.word(at)
  if not has_digit(word) { return in_numbers.has(at) }
  not (is_long_number(word) or is_order(passage, at) or is_in_date(passage, at, postmark))
}

fn is_order(passage: Passage, at: Int) -> Bool {
  label = if passage.word(at - 1) is "number" | "no" | "nr" { at - 2 } else { at - 1 }
  passage.word(label) == "order"
}

// A date such as 1/5 counts too, though it isn't read.
fn is_in_date(passage: Passage, at: Int, postmark: Postmark) -> Bool {
  event_times.is_in_stamp(passage, at, postmark)
    or tracking.continues_date(passage, at)
    or tracking.continues_date(passage, at + 1)
}
