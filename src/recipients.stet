// Tells a delivery to the customer from one to the shop that sent the parcel, which is a return.
import ./event_times { Found }
import ./passage { Passage }
import ./phrases { Mention }
import ./places

// `times` are all the passage's, in order. One may stand between "delivered" and "to the sender",
// and so may a place.
pub fn with_recipient(passage: Passage, mention: Mention, times: [Found]) -> Mention {
  if mention.state != :delivered { return mention }
  if end_of_to_sender(passage, mention.end) is some(end) {
    return Mention { ..mention, state: :returned, end }
  }

  var rest = mention.end
  if times.get(times.partition_point(time => time.first < mention.end)) is some(time)
      and time.first <= mention.end + 1 {
    rest = time.end
  }

  if end_of_to_sender(passage, end_of_place(passage, rest)) is none { return mention }
  Mention { ..mention, state: :returned }
}

// Skips a place, if a "to" follows it.
fn end_of_place(passage: Passage, from: Int) -> Int {
  for at in from..from + places.most_words {
    if passage.word(at) == "to" and places.is_place(passage, from, at) { return at }
  }

  from
}

// Reads "to the original sender" or the like, after any punctuation but the end of a sentence.
fn end_of_to_sender(passage: Passage, from: Int) -> Int? {
  if passage.word(from) != "to" { return none }
  is_new_sentence = passage.words[from].sentence != passage.words[from - 1].sentence
  if is_new_sentence and passage.gap_before(from).has('.') { return none }

  var at = from + 1
  while passage.word(at) is "the" | "its" | "original" { at += 1 }
  if passage.word(at) is "sender" | "shipper" { return at + 1 }
  if passage.word(at) == "return" and passage.word(at + 1) == "address" { at + 2 } else { none }
}
