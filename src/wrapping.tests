// Lines that a mail program has wrapped.
import ./helpers { says }

test "a promise that a mail program wrapped before the number is still a promise" {
  first_line = "We will send you another email as soon as your parcel with the number"
  expect says("{first_line}\n1Z999AA10123456784 has been delivered.")
    == [`no_status("1Z999AA10123456784")`]
}

// Fills each line as a mail program does.
fn wrapped(paragraph: Str, columns: Int) -> Text {
  var lines = List<Text>(), line = ""
  for word in paragraph.words() {
    if not line.is_empty() and line.size + 1 + word.size > columns {
      lines.push(replace(edit line, ""))
    }

    line.add(if line.is_empty() { "{word}" } else { " {word}" })
  }

  lines.push(line)
  lines.join("\n")
}

const prose: List<Text> = [
  "We will write again as soon as your UPS parcel 1Z999AA10123456784 has been delivered.",
  "We are sorry that we could not get Royal Mail parcel RR123456785GB delivered today.",
  "Parcel 11111111 was delivered in AUSTIN, TX 78701 at 9:15 am on January 4, 2027. Thank you!",
  "Your item 9400 1118 9922 3197 4284 90 departed our USPS facility on Jan. 4 at 9:15 a.m. EST.",
  "Parcel 11111111 was delivered at 11:20 am on 5 January to Original Sender. See www.x.example",
]

// A greeting of each length moves the line's end to every place in the sentence.
test "a paragraph means the same wherever it's wrapped" {
  paragraph = "Dear A{"n".repeat(each(0..60))}. {each(prose)}"
  expect says(wrapped(paragraph, each(65, 72, 78))) == says(paragraph)
}

test "long rows aren't a wrapped paragraph, whatever follows them" {
  bar = each(" ", " | ")
  rows = [
    "Jan 4 08:00{bar}Departed, no signature taken{bar}AUSTIN DISTRIBUTION CENTER",
    "Jan 5 14:15{bar}Delivered to the front desk of the building in AUSTIN TX",
  ].join("\n")
  footer = each("", "\n\nAcme Post thanks you.", "\nIf it's damaged, call us.", "\nAny questions?")
  expect says("Parcel 11111111\n{rows}{footer}")
    == ["11111111 in_transit 04 08:00", "11111111 delivered 05 14:15"]
}

test "a row that's taken for the rest of a sentence still begins with its number" {
  intro = "Here is the latest on each of the parcels that you sent this week"
  expect says("{intro}\n774912345678 Delivered Jan 5 10:00.\n774912345679 In transit Jan 4 10:00.")
    == ["774912345678 delivered 05 10:00", "774912345679 in_transit 04 10:00"]
}

test "a denial or a promise in capitals goes on in the next line" {
  start = each("NOT", "Not Yet", "NEVER", "Has Not Been", "WILL BE", "Is Being", "WASN'T")
  expect says("Parcel 11111111 {start}\nDELIVERED") == [`no_status("11111111")`]
}
