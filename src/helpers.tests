// What the tests share: ways to write emails, to read one, and to run the whole program on several.
import time
import zone { Zone }
import server/scenarios { CommandResult, run_command, write_file }
import ./email as emails { Email }
import ./main
import ./own_numbers { OwnNumbers }
import ./phrases { Phrasebook }
import ./search_terms { SearchTerms }
import ./updates { Reading }

pub const ups_a = "1Z999AA10123456784"
pub const ups_b = "1Z999AA10123456795"
pub const ups_c = "1Z999AA10123456806"
pub const ups_d = "1Z999AA10123456817"
pub const usps = "9400100000000000000006"

pub fn day(count: Int) -> Moment { Moment.epoch() + 24h * count }

// The email is sent on 6 January 2027 at noon. `bodies` are its plain version and then its HTML
// one.
pub fn email_with(subject: Str, bodies: List<Text>) -> Email {
  Email { sender: "", subject, sent: time.parse("2027-01-06T12:00:00Z"), bodies, damage: none }
}

// The built-in phrases, and these numbers from a shipments file.
pub fn built_in_terms(numbers: [Text] = []) -> SearchTerms {
  SearchTerms { phrasebook: Phrasebook(), own_numbers: OwnNumbers(numbers) }
}

pub fn reading_of(mail: Email, numbers: [Text] = []) -> Reading {
  updates.read(mail, built_in_terms(numbers), Zone.new_utc())
}

// Sums up a reading, with a line for each update and then for each problem.
pub fn summary(mail: Email, numbers: [Text] = []) -> List<Text> {
  reading = reading_of(mail, numbers)
  reading.updates.map(found => {
    "{found.parcel} {found.state.name} {zone.format("%d %H:%M", found.time)}"
  }) + reading.problems.map(problem => "{problem}")
}

pub fn says(body: Str, subject: Str = "", numbers: [Text] = []) -> List<Text> {
  summary(email_with(subject, [body]), numbers)
}

// Writes an email as a mailbox has it. `sent` is a day of the month and a time, as in "09 14:00".
// The separator line has another time, which mustn't count.
pub fn email(
  carrier: Str,
  sent: Str,
  body: Str,
  subject: Str = "Update",
  month: Str = "Jan 2027",
) -> Text {
  "From a@{carrier}.example Fri Jan 15 00:00:00 2027\nFrom: a@{carrier}.example\n"
    + "Date: {sent[..2]} {month} {sent[3..]}:00 +0000\nSubject: {subject}\n\n{body}\n\n"
}

// Writes an email from UPS whose body begins with the parcel's number.
pub fn notice(
  sent: Str,
  number: Str,
  body: Str,
  subject: Str = "Update",
  month: Str = "Jan 2027",
) -> Text {
  email("ups", sent, "Tracking number: {number}\n{body}", subject, month)
}

// Each of these parcels was last seen in transit, on 28 December.
pub fn stopped(numbers: [Str]) -> List<Text> {
  numbers.map(number => notice("28 10:00", number, "Your parcel is in transit.", month: "Dec 2026"))
}

pub fn update(sent: Str, number: Str, status: Str) -> Text {
  carrier = if number == usps { "usps" } else { "ups" }
  email(carrier, sent, "Tracking number: {number}\nStatus: {status}")
}

// `orders` and `phrases` are the contents of the files for --shipments and --phrases.
pub fn run(
  mailbox: [Text],
  orders: Str? = none,
  options: Str = "",
  now: Str = "2027-01-14T08:00",
  phrases: Str? = none,
) -> CommandResult {
  var outcome = CommandResult {}
  scenarios.run(main.main, autostart: false, () => {
    write_file("mail.mbox", mailbox.join(""))
    if orders is some(text) { write_file("orders.csv", text) }
    if phrases is some(text) { write_file("phrases.csv", text) }
    shipments = if orders is none { "" } else { "--shipments orders.csv" }
    wording = if phrases is none { "" } else { "--phrases phrases.csv" }
    outcome = run_command("mail.mbox --now {now} {shipments} {wording} {options}")
  })

  outcome
}

pub fn printed(text: Str) -> CommandResult { CommandResult { stdout: "{text}\n" } }

pub fn refusal(message: Str) -> CommandResult {
  CommandResult { exit_code: 2, stderr: "parcels: {message}\n" }
}
