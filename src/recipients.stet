// Tells a delivery to the customer from one to the shop that sent the parcel, which is a return,
// and from one to a place of the carrier's, which doesn't end the journey.
import ./destinations
import ./event_times { Found }
import ./passage { Passage }
import ./phrases { Mention, Phrasebook }
import ./states { State }

// `times` are all the passage's, in order.
pub fn with_recipient(
  passage: Passage,
  mention: Mention,
  times: [Found],
  phrasebook: Phrasebook,
) -> Mention {
  is_delivery_back = mention.state == :returned and passage.word(mention.first) == "delivered"
  if mention.state != :delivered and not is_delivery_back { return mention }
  to = destinations.find_to(passage, mention, times) else return mention
  if end_of_sender(passage, to) is some(end) {
    // A number or a time before the "to" mustn't become part of the phrase.
    return Mention {
      ..mention,
      state: :returned,
      end: if to == mention.end { end } else { mention.end },
    }
  }

  // Even "delivered back to our depot" is only a delivery to a depot.
  state = state_without_details(passage, mention, to, phrasebook) else mention.state
  Mention {
    ..mention,
    state: if state == :returned and is_carrier(passage, to) { :delivered } else { state },
  }
}

// "Delivered to our depot" and "returned today to the post office" don't end a journey.
pub fn stays_with_carrier(passage: Passage, mention: Mention, times: [Found]) -> Bool {
  mention.state is :delivered | :returning | :returned
    and destinations.find_to(passage, mention, times) is some(to)
    and is_carrier(passage, to)
}

// A phrase seldom has more words than this after its "to".
const words_in_reach = 8

// Looks up "delivered it today to a pickup point" as "delivered to a pickup point".
fn state_without_details(
  passage: Passage,
  mention: Mention,
  to: Int,
  phrasebook: Phrasebook,
) -> State? {
  if to <= mention.end { return none }
  words = passage.words[..]
  verb = passage.text[words[mention.first].start..words[mention.end - 1].end]
  back = if passage.word(mention.end) == "back" or passage.word(to - 1) == "back" {
    " back"
  } else {
    ""
  }

  rest = passage.text[words[to].start..words[min(to + words_in_reach, words.size - 1)].end]
  phrasebook.find_all(Passage("{verb}{back} {rest}")).first_where(found => found.first == 0)?.state
}

// Reads "to the original sender" or the like.
fn end_of_sender(passage: Passage, to: Int) -> Int? {
  var at = to + 1
  while passage.word(at) is "the" | "its" | "original" { at += 1 }
  if passage.word(at) is "sender" | "shipper" { return at + 1 }
  if passage.word(at) == "return" and passage.word(at + 1) == "address" { at + 2 } else { none }
}

// The place is the word after "to", with up to three more before it, as in "our local depot".
fn is_carrier(passage: Passage, to: Int) -> Bool {
  for at in to + 1..min(to + 5, passage.words.size) {
    if passage.gap_before(at) != " " or passage.word(at) is "by" | "from" | "via" { break }
    if is_carriers_place(passage.word(at), passage.word(at + 1)) { return true }
  }

  false
}

fn is_carriers_place(word: Str, next: Str) -> Bool {
  match next {
    "office" if word is "post" | "delivery" | "sorting" => true
    "center" | "centre" if word is "sorting" | "sort" | "distribution" | "mail" => true
    "point" if word is "service" | "access" | "pickup" | "collection" => true
    "partner" if word == "delivery" => true
    "shop" if word == "parcel" => true
    else => word is "depot" | "hub" | "facility" | "carrier" | "courier"
  }
}
