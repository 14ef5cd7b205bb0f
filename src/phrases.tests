fn states(text: Str) -> List<State> {
  Phrasebook().find_all(Passage(text)).map(mention => mention.state)
}

test "each built-in phrase means its own state, and no other" {
  state = each(State.all)
  for text in wording.phrases_for(state) {
    expect states("Status: {text.upper_ascii()}.") == [state]
  }
}

test "phrases are found in order" {
  expect states("Picked up, then in transit, and now out for\ndelivery")
    == [:accepted, :in_transit, :out_for_delivery]
}

test "the longer phrase wins" {
  expect states("It could not be delivered") == [:delivery_failed]
  expect states("Delivered to the sender") == [:returned]
  expect states("This email was delivered to you").is_empty()
}

test "only whole words count" {
  expect states("Undelivered, in transition").is_empty()
  expect states("✅Delivered—thanks") == [:delivered]
  expect states("Delivered to Senderson") == [:delivered]
}

test "a link isn't a status" {
  expect states("See https://x.example/delivered?x=1 In transit") == [:in_transit]
}
