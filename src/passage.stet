// An email's text, tidied and split into words and sentences so that it can be searched.
import unicode

pub data Word {
  start: Size,
  end: Size,
  sentence: Size,  // Sentences are numbered from 0. The end of a line ends one too.
  is_in_link: Bool,
}

// The text is in lower case, with single spaces. A word is a run of letters and digits.
pub type Passage { pub readonly text: Text, pub readonly words: List<Word> }

pub fn Passage.new(written: Str) -> Passage {
  text = unicode.lower(unwrapped(written))
  words = words_of(text)
  Passage { text, words }
}

// Returns "" beyond either end, so that a caller can look at a word's neighbors.
pub fn Passage.word(self, index: Int) -> Str {
  word = @words.get(index) else return ""
  @text[word.start..word.end]
}

// Returns the spaces and punctuation before a word. After the last word, that's the rest of the
// text.
pub fn Passage.gap_before(self, index: Int) -> Str {
  start = if index == 0 { 0 } else { @words[index - 1].end }
  end = if index == @words.size { @text.size } else { @words[index].start }
  @text[start..end]
}

// Returns the index of the first word that starts at or after this offset in the text.
pub fn Passage.word_from(self, offset: Int) -> Int {
  @words.partition_point(word => word.start < offset)
}

// Mail programs wrap lines at around 70 columns, so a line that's much shorter wasn't wrapped.
const shortest_wrapped_line = 40

// A line that ends with one of these goes on in the next.
const linking_words: List<Text> = [
  "a", "and", "are", "at", "be", "been", "being", "by", "for", "has", "have", "is", "never", "not",
  "of", "on", "the", "to", "was", "were", "will", "yet", "your",
]

pub fn is_contracted_denial(word: Str) -> Bool {
  word.ends_with("n't") or word is "wasnt" | "werent" | "isnt" | "hasnt" | "havent"
}

fn is_continued(line: Str, next: Str) -> Bool {
  last_word = line.split(' ').last() else ""
  line.ends_with(",")
    or linking_words.any(word => word == last_word)
    or is_contracted_denial(last_word)
    or (line.size >= shortest_wrapped_line and next.get(0) is some('a'..='z'))
    or splits_a_wish(line, next)
}

// However short the line, "to have your parcel" goes with the "delivered" that follows it.
fn splits_a_wish(line: Str, next: Str) -> Bool {
  next.contains("delivered")
    and (line.contains("to have ") or line.contains("Have your "))
    and next.split(' ').list().first_items(2).any(word => word.starts_with("delivered"))
}

// Joins wrapped lines, or else "will be" could be parted from "delivered".
fn unwrapped(written: Str) -> Text {
  var text = "", previous = ""
  for raw_line in written.lines() {
    line = tidied(raw_line)
    if not line.is_empty() {
      if not text.is_empty() {
        text.push(if is_continued(previous, line) { ' ' } else { '\n' })
      }

      text.add(line)
    }

    previous = line
  }

  text
}

// Removes invisible characters, extra spaces, and the marks that quote a forwarded email.
pub fn tidied(line: Str) -> Text {
  var text = "", needs_space = false
  for character in line.chars {
    if character.is_space() {
      needs_space = not text.is_empty()
    } else if not (unicode.is_default_ignorable(character)
        or character == '>' and text.is_empty()) {
      if needs_space { text.push(' ') }
      needs_space = false
      text.push_char(if character is '’' | '‘' | '´' | '`' { '\'' } else { character })
    }
  }

  text
}

// The period after one of these doesn't end a sentence. "m" is the end of a.m. and p.m.
const abbreviations: List<Text> = [
  "jan", "feb", "mar", "apr", "jun", "jul", "aug", "sep", "sept", "oct", "nov", "dec", "mon", "tue",
  "wed", "thu", "fri", "sat", "sun", "m", "no", "nr", "st", "mr", "mrs", "ms", "dr",
]

fn ends_sentence(word: Str, gap: Str) -> Bool {
  if gap.has('\n') { return true }
  if not gap.has(' ') { return false }
  gap.has('!') or gap.has('?') or (gap.has('.') and not abbreviations.any(short => short == word))
}

fn starts_link(text: Str) -> Bool {
  text.starts_with("http://") or text.starts_with("https://") or text.starts_with("www.")
}

fn words_of(text: Str) -> List<Word> {
  var words = List<Word>(), is_in_link = false
  for (start, character) in unicode.char_indices(text) {
    if character.is_space() { is_in_link = false }
    if not (unicode.is_letter(character) or character.is_digit()) { continue }

    end = start + character.utf8_size()
    var sentence = 0
    if words.last() is some(last) {
      if last.end == start {
        words[words.size - 1].end = end
        continue
      }

      is_new = ends_sentence(text[last.start..last.end], text[last.end..start])
      sentence = if is_new { last.sentence + 1 } else { last.sentence }
    }

    if starts_link(text[start..]) { is_in_link = true }
    words.push(Word { start, end, sentence, is_in_link })
  }

  words
}
