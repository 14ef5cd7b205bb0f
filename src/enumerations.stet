// Tells an enumeration such as "A and B", whose parcels share a status, from parcels that are only
// in the same sentence.
import ./parcel_words { parcel_word }
import ./passage { Passage }
import ./vocabulary { is_auxiliary }

// The words `from..end` stand between two tracking numbers.
pub fn is_link(passage: Passage, from: Int, end: Int) -> Bool {
  // In "A (order 7) and B" or "A for Ann and B", the first has some details.
  has_details = passage.gap_before(from).has('(') or passage.word(from) is "for" | "to" | "from"
  for at in from..end {
    word = passage.word(at)
    if is_auxiliary(word) or word is "not" | "but" { return false }
    if not (has_details or is_list_word(word)) { return false }
  }

  true
}

fn is_list_word(word: Str) -> Bool {
  word is "and" | "or" | "also" | "your" | "tracking" | "number" | "no" | "nr" | "id" | "code"
    or word is "waybill" | "awb"
    or parcel_word(word)?.in_list == true
}

// Says whether a verb after the number that ends at `end` is about that parcel alone, as in "We
// delivered A and B is missing". If the numbers come first, only a singular verb shows that.
pub fn has_own_verb(passage: Passage, end: Int, numbers_lead: Bool) -> Bool {
  if passage.gap_before(end) != " " or passage.gap_before(end + 1).has(':') { return false }
  word = passage.word(end)
  if numbers_lead {
    word is "is" | "was" | "has"
  } else {
    is_auxiliary(word) or word.ends_with("ed")
  }
}
