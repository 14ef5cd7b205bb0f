// Reads an email's body, without the parts that say nothing about its parcels.
import ./event_times { Postmark }
import ./hedges
import ./marking { Mark, Marked }
import ./passage { Passage }
import ./phrases { Phrasebook }
import ./statements { Statement }

pub fn read(
  text: Str,
  phrasebook: Phrasebook,
  postmark: Postmark,
  skips_slogans: Bool,
) -> List<Statement> {
  var marked = Marked(Passage(text), phrasebook, postmark)
  if skips_slogans { drop_slogans(edit marked) }
  statements.group(marked)
}

// Left in, a slogan could pass for a row of a history, and take the time on a line beside it.
fn drop_slogans(edit marked: Marked) {
  var kept = List<Mark>()
  for sentence in marked.marks.chunks_by(mark => marked.passage.words[mark.first].sentence) {
    if sentence is [mark] and is_slogan(marked.passage, mark) {
      marked.understood.add(marked.passage.words[mark.first].sentence)
    } else {
      kept.extend(sentence)
    }
  }

  marked.marks = kept
}

// Recognizes a delivery that's only mentioned in passing, as in "20 million parcels delivered".
fn is_slogan(passage: Passage, mark: Mark) -> Bool {
  if mark.meaning is not :status(:delivered) { return false }
  lead = hedges.lead_word(passage, mark.first)
  not (hedges.asserts(lead) or lead is "" | "parcel" | "package" | "item" | "shipment" | "status")
}
