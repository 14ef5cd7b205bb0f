fn sentences(written: Str) -> List<Text> {
  passage = Passage(written)
  passage.words.chunks_by(word => word.sentence).map(words => {
    words.map(word => "{passage.text[word.start..word.end]}").join(" ")
  })
}

test "case, spacing and invisible characters are evened out" {
  expect Passage("> OUT\u{a0}for \t Deli\u{ad}very\r\n\r\nIt’s near").text
    == "out for delivery\nit's near"
}

test "wrapped lines are joined, and rows aren't" {
  expect Passage("It will be\nDelivered").text == "it will be delivered"
  expect Passage("We are sorry to say that the driver never\ndelivered it").text
    == "we are sorry to say that the driver never delivered it"
  expect Passage("Arrived in Toronto, ON\nDelivered").text == "arrived in toronto, on\ndelivered"
  expect Passage("Dear customer,\n\nDelivered").text == "dear customer,\ndelivered"
}

test "sentences end at punctuation and lines, but not at abbreviations" {
  expect sentences("Good news! It came Jan. 5 at 2 p.m. today. See ups.com\nGrüße—Ann")
    == ["good news", "it came jan 5 at 2 p m today", "see ups com", "grüße ann"]
}

fn Passage.column_openers(self) -> List<Text> {
  @words.filter(word => word.opens_column).map(word => "{@text[word.start..word.end]}")
}

test "a tab or several spaces open a column" {
  passage = Passage(">  İK\u{212a} a  b c\td \u{a0}e  \n  f")
  expect passage.column_openers() == ["b", "d", "e"]
  expect passage.without([(passage.words.size - 4, passage.words.size - 3)]).column_openers()
    == ["b", "d", "e"]
}

test "the words and the gaps between them make up the text" (written: Text) {
  passage = Passage(written)
  var rebuilt = ""
  for index in 0..=passage.words.size {
    rebuilt.add("{passage.gap_before(index)}{passage.word(index)}")
  }

  expect rebuilt == passage.text
}
