// Reads the owner's own phrases, from a CSV file with rows such as `zugestellt,delivered`.
import csv
import ./passage { Passage }
import ./phrases { Phrase }
import ./states { State }

pub data BadRow { line: Int, reason: Text }

BadRow is Shown {
  fn text(self) -> Text { "line {@line}: {@reason}" }
}

pub fn parse(text: Str) -> List<Phrase> {
  var rows = csv.reader(text, ','), phrases = List<Phrase>()
  while rows.next() {
    [written, meaning] = rows.row
      else fail BadRow { line: rows.line, reason: "expected a phrase, a comma and a state" }
    phrase = searchable(written)
      else fail BadRow { line: rows.line, reason: "the phrase has no words" }
    label = meaning.trim().lower_ascii()
    state = State.all.first_where(known => known.label == label)
    if state is none and label != "ignore" {
      labels = State.all.map(known => known.label).join(", ")
      fail BadRow { line: rows.line, reason: "the state has to be one of {labels} or ignore" }
    }

    phrases.push(Phrase { text: phrase, state })
  }

  phrases
}

// Tidies a phrase as an email's text is tidied, and drops any punctuation at its ends.
fn searchable(written: Str) -> Text? {
  passage = Passage(written)
  (first, last) = (try passage.words.first(), try passage.words.last())
  "{passage.text[first.start..last.end]}"
}

test "each row is a phrase and its state" {
  expect parse("\"Ist  ÜBERFÄLLIG, leider!\", Delayed\n\naccepted,ignore\n") == [
    Phrase { text: "ist überfällig, leider", state: :delayed },
    Phrase { text: "accepted", state: none },
  ]
}

test "a bad row is refused by its line" {
  expect parse("a,delayed\n{each("b", "b,lost", "!,delayed", "b,c,delayed")}") fails BadRow {
    line: 2,
    ..,
  }
}
