// An email's text, tidied and split into words and sentences so that it can be searched.
import unicode
import ./vocabulary { is_contracted_denial }

pub data Word {
  start: Size,
  end: Size,
  sentence: Size,  // Sentences are numbered from 0. The end of a line ends one too.
  line: Size,      // So are lines, once the wrapped ones are joined. Blank ones aren't counted.
  is_in_link: Bool,
  may_open_row: Bool,  // It begins a line that isn't sure to be part of the one above.
  opens_column: Bool,  // It was written after a tab or several spaces.
}

// The text is in lower case, with single spaces. A word is a run of letters and digits.
pub type Passage { pub readonly text: Text, pub readonly words: List<Word> }

pub fn Passage.new(written: Str) -> Passage {
  (text, guessed_wraps, columns) = unwrapped(written)
  words = words_of(text, guessed_wraps, columns)
  Passage { text, words }
}

// Blanks out each span's words, `first..end`. The spans are in order.
pub fn Passage.without(self, spans: [(Int, Int)]) -> Passage {
  var text = ""
  for (first, end) in spans {
    text.add(@text[text.size..@words[first].start])
    text.add(" ".repeat(@words[end - 1].end - text.size))
  }

  text.add(@text[text.size..])
  row_starts = Set.of(@words.filter(word => word.may_open_row).map(word => Int(word.start)))
  columns = Set.of(@words.filter(word => word.opens_column).map(word => Int(word.start)))
  words = words_of(text, row_starts, columns)
  Passage { text, words }
}

// Makes one word of each span's words, `first..end`.
pub fn Passage.with_joined(self, spans: [(Int, Int)]) -> Passage {
  var continuing = Set<Int>()
  for (first, end) in spans {
    for at in first + 1..end { continuing.add(at) }
  }

  var text = "", words = List<Word>()
  for at, word in @words {
    if not continuing.has(at) {
      text.add(@gap_before(at))
      words.push(Word { ..word, start: text.size })
    }

    text.add(@word(at))
    words[words.size - 1].end = text.size
  }

  text.add(@gap_before(@words.size))
  Passage { text, words }
}

// Returns "" beyond either end, so that a caller can look at a word's neighbors.
pub fn Passage.word(self, index: Int) -> Str {
  word = @words.get(index) else return ""
  @text[word.start..word.end]
}

// Returns the spaces and punctuation before a word. After the last word, that's the rest of the
// text.
pub fn Passage.gap_before(self, index: Int) -> Str {
  start = if index == 0 { 0 } else { @words[index - 1].end }
  end = if index == @words.size { @text.size } else { @words[index].start }
  @text[start..end]
}

// Says whether there's a word here, and it was written with just one space after the previous one.
pub fn Passage.follows_one_space(self, index: Int) -> Bool {
  0 < index < @words.size and @gap_before(index) == " " and not @words[index].opens_column
}

// Returns the index of the first word that starts at or after this offset in the text.
pub fn Passage.word_from(self, offset: Int) -> Int {
  @words.partition_point(word => word.start < offset)
}

// A row is a line, even with a period in it such as "J. Smith". But a line that ends with a full
// stop is prose, and there each sentence is a row.
pub fn Passage.row_ends(self) -> List<Int> {
  var ends = List<Int>(), first = 0
  for line in @words.chunks_by(word => word.line) {
    end = first + line.size
    ending = @gap_before(end).cut('\n').0
    is_prose = ending.has('.') or ending.has('!') or ending.has('?')
    for at in first + 1..end {
      (previous, word) = (@words[at - 1], @words[at])
      is_new_row = if is_prose { word.sentence != previous.sentence } else { word.may_open_row }
      if is_new_row { ends.push(at) }
    }

    ends.push(end)
    first = end
  }

  ends
}

// Mail programs wrap lines at around 70 columns, so a line that's much shorter wasn't wrapped.
const shortest_wrapped_line = 40

// A line that ends with one of these goes on in the next.
const linking_words: List<Text> = [
  "a", "and", "are", "at", "be", "been", "being", "by", "for", "has", "have", "is", "never", "not",
  "of", "on", "the", "to", "was", "were", "will", "yet", "your",
]

fn is_continued(line: Str, next: Str) -> Bool {
  last_word = line.split(' ').last() else ""
  line.ends_with(",")
    or linking_words.any(word => word == last_word)
    or ends_in_hedge(line.last_bytes(12).lower_ascii())
    or (line.size >= shortest_wrapped_line and next.get(0) is some('a'..='z'))
    or splits_a_wish(line, next)
}

// These count in any case. Other linking words don't, since "ON" and "BE" are places too.
fn ends_in_hedge(line: Str) -> Bool {
  last_word = line.split(' ').last() else ""
  last_word is "not" | "never" | "yet" | "been" | "being"
    or is_contracted_denial(last_word)
    or line.ends_with("will be")
}

// However short the line, "to have your parcel" goes with the "delivered" that follows it.
fn splits_a_wish(line: Str, next: Str) -> Bool {
  next.contains("delivered")
    and (line.contains("to have ") or line.contains("Have your "))
    and next.split(' ').list().first_items(2).any(word => word.starts_with("delivered"))
}

// A mail program breaks a line when the next word would pass a column in this range.
const narrowest_wrap = 60
const widest_wrap = 80

// The line is as full as a mail program leaves one, and could be in the middle of a sentence.
fn may_be_wrapped(line: Str, next: Str) -> Bool {
  next_word = next.cut(' ').0
  line.size <= widest_wrap
    and line.size + 1 + next_word.size > narrowest_wrap
    and not (line.has('|') or begin_alike(line, next))
    and not (line.bytes.last() is some(':' | ';' | '?')
      or is_full_stop(line.split(' ').last() else ""))
    and not opens_sentence(next_word.cut('\'').0)
}

// Rows tend to begin with the same word, or with a date or a number of the same form.
fn begin_alike(line: Str, next: Str) -> Bool { shape(line.cut(' ').0) == shape(next.cut(' ').0) }

fn shape(word: Str) -> List<u8> {
  word.bytes.map(byte => if byte.is_digit() { '0' } else { byte })
}

fn opens_sentence(word: Str) -> Bool {
  word is "If" | "When" | "Once" | "We" | "You" | "Your" | "It" | "The" | "This" | "Please"
    or word is "Thank" | "Thanks" | "Do" | "For" | "To" | "No" | "Not"
}

fn is_full_stop(word: Str) -> Bool {
  stem = word.strip_suffix(".") else return word.ends_with("!")
  ending = stem.split('.').last() else ""
  not abbreviations.any(short => short.equals_no_case_ascii(ending))
}

type LineEnd = kept | wrapped | likely_wrapped

// The rows of a history may fill their lines too, but only a sentence goes on to a full stop.
fn line_ends(lines: [Line]) -> List<LineEnd> {
  var ends = List.filled(lines.size, LineEnd.kept), reaches_stop = false
  for at in reverse 1..lines.size {
    (line, next) = (lines[at - 1].text[..], lines[at].text[..])
    reaches_stop =
      (ends[at] != :kept and reaches_stop) or next.split(' ').any(word => is_full_stop(word))
    if next.is_empty() { continue }
    if is_continued(line, next) {
      ends[at - 1] = if begin_alike(line, next) { :likely_wrapped } else { :wrapped }
    } else if reaches_stop and may_be_wrapped(line, next) {
      ends[at - 1] = :likely_wrapped
    }
  }

  ends
}

// Joins wrapped lines, or else "will be" could be parted from "delivered". Returns the text in
// lower case, where in it each line starts that was joined on a guess, and where each column does.
fn unwrapped(written: Str) -> (Text, Set<Int>, Set<Int>) {
  lines = written.lines().map(line => tidied(line))
  ends = line_ends(lines)
  var text = "", guessed_wraps = Set<Int>(), columns = Set<Int>()
  for at, line in lines {
    if line.text.is_empty() { continue }
    if not text.is_empty() {
      text.push(if ends[at - 1] == :kept { '\n' } else { ' ' })
      if ends[at - 1] == :likely_wrapped { guessed_wraps.add(text.size) }
    }

    // Lower case can change a text's size, so this goes a column at a time.
    var done = 0
    for column in line.columns {
      text.add(unicode.lower(line.text[done..column]))
      columns.add(text.size)
      done = column
    }

    text.add(unicode.lower(line.text[done..]))
  }

  (text, guessed_wraps, columns)
}

// `columns` has the offset after each space that was a tab or several spaces.
data Line { text: Text, columns: List<Int> }

// Removes invisible characters, extra spaces, and the marks that quote a forwarded email.
fn tidied(line: Str) -> Line {
  var text = "", columns = List<Int>(), needs_space = false, is_wide = false
  for character in line.chars {
    if character.is_space() {
      is_wide = needs_space or character == '\t'
      needs_space = not text.is_empty()
    } else if not (unicode.is_default_ignorable(character)
        or character == '>' and text.is_empty()) {
      if needs_space {
        text.push(' ')
        if is_wide { columns.push(text.size) }
      }

      needs_space = false
      text.push_char(if character is '’' | '‘' | '´' | '`' { '\'' } else { character })
    }
  }

  Line { text, columns }
}

// The period after one of these doesn't end a sentence. "m" is the end of a.m. and p.m.
const abbreviations: List<Text> = [
  "jan", "feb", "mar", "apr", "jun", "jul", "aug", "sep", "sept", "oct", "nov", "dec", "mon", "tue",
  "wed", "thu", "fri", "sat", "sun", "m", "no", "nr", "st", "mr", "mrs", "ms", "dr",
]

fn ends_sentence(word: Str, gap: Str) -> Bool {
  if gap.has('\n') { return true }
  if not gap.has(' ') { return false }
  gap.has('!') or gap.has('?') or (gap.has('.') and not abbreviations.any(short => short == word))
}

fn starts_link(text: Str) -> Bool {
  text.starts_with("http://") or text.starts_with("https://") or text.starts_with("www.")
}

fn words_of(text: Str, guessed_wraps: Set<Int>, columns: Set<Int>) -> List<Word> {
  var words = List<Word>(), is_in_link = false
  for (start, character) in unicode.char_indices(text) {
    if character.is_space() { is_in_link = false }
    if not (unicode.is_letter(character) or character.is_digit()) { continue }

    end = start + character.utf8_size()
    var sentence = 0, line = 0, may_open_row = true
    if words.last() is some(last) {
      if last.end == start {
        words[words.size - 1].end = end
        continue
      }

      gap = text[last.end..start]
      may_open_row = gap.has('\n') or guessed_wraps.has(start)
      is_new = ends_sentence(text[last.start..last.end], gap)
      sentence = if is_new { last.sentence + 1 } else { last.sentence }
      line = if gap.has('\n') { last.line + 1 } else { last.line }
    }

    if starts_link(text[start..]) { is_in_link = true }
    words.push(Word {
      start,
      end,
      sentence,
      line,
      is_in_link,
      may_open_row,
      opens_column: columns.has(start),
    })
  }

  words
}
