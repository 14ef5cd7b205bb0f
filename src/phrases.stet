// Finds every carrier's status phrases in one pass over a passage.
import extra/multi_search
import ./passage { Passage }
import ./states { State }
import ./wording

// A phrase with no state is ignored, along with any phrase inside it.
pub data Phrase { text: Text, state: State? }

// The words `first..end` are a phrase for this state.
pub data Mention { state: State, first: Int, end: Int }

pub type Phrasebook { phrases: List<Phrase>, searcher: multi_search.Searcher }

pub fn Phrasebook.new() -> Phrasebook {
  Phrasebook.with_own([]) else panic("the built-in phrases are few, and none is empty")
}

// The owner's phrases come first, so they override built-in ones with the same words. Returns none
// if one is empty, or if there are too many to search for.
pub fn Phrasebook.with_own(own: [Phrase]) -> Phrasebook? {
  var phrases = own + wording.ignored.map(text => Phrase { text, state: none })
  for state in State.all {
    for text in wording.phrases_for(state) { phrases.push(Phrase { text, state }) }
  }

  needles = phrases.map(phrase => phrase.text.bytes)
  searcher = try multi_search.compile(needles, :overlapping, ignore_case: false)
  Phrasebook { phrases, searcher }
}

data Match { first: Int, end: Int, phrase: Int }

// Returns the phrases in order, with no overlaps.
pub fn Phrasebook.find_all(self, passage: Passage) -> List<Mention> {
  // The search reports overlaps too, since the longest match might end in the middle of a word.
  var matches = List<Match>()
  @searcher.each_end(passage.text, (end, phrase) => {
    if whole_words(passage, end - @phrases[phrase].text.size, end) is some((first, after)) {
      matches.push(Match { first, end: after, phrase })
    }
  })

  matches.sort_by(found => (found.first, -found.end, found.phrase))

  var mentions = List<Mention>(), next_free = 0
  for found in matches {
    if found.first < next_free or passage.words[found.first].is_in_link { continue }
    next_free = found.end
    if @phrases[found.phrase].state is some(state) {
      mentions.push(Mention { state, first: found.first, end: found.end })
    }
  }

  mentions
}

// Converts a range of bytes to a range of words, if it begins and ends exactly with them.
fn whole_words(passage: Passage, start: Int, end: Int) -> (Int, Int)? {
  (first, after) = (passage.word_from(start), passage.word_from(end))
  if first < after and passage.words[first].start == start and passage.words[after - 1].end == end {
    (first, after)
  } else {
    none
  }
}
