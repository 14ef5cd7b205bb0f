// What the tests share: ways to write emails, to read one, and to run the whole program on several.
import time
import zone { Zone }
import server/scenarios { CommandResult, run_command, write_file }
import ./email as emails { Email }
import ./main
import ./own_numbers { OwnNumbers }
import ./phrases { Phrasebook }
import ./updates { Reading }

pub const ups_a = "1Z999AA10123456784"
pub const ups_b = "1Z999AA10123456795"
pub const ups_c = "1Z999AA10123456806"
pub const ups_d = "1Z999AA10123456817"
pub const usps = "9400100000000000000006"

pub fn day(count: Int) -> Moment { Moment.epoch() + 24h * count }

// The email is sent on 6 January 2027 at noon. `bodies` are its plain version and then its HTML
// one.
pub fn email_with(subject: Str, bodies: List<Text>) -> Email {
  Email { sender: "", subject, sent: time.parse("2027-01-06T12:00:00Z"), bodies, damage: none }
}

// `numbers` are those of the shipments file.
pub fn reading_of(mail: Email, numbers: [Text] = []) -> Reading {
  var phrasebook = Phrasebook()
  phrasebook.own_numbers = OwnNumbers(numbers)
  updates.read(mail, phrasebook, Zone.new_utc())
}

// Sums up a reading, with a line for each update and then for each problem.
pub fn summary(mail: Email, numbers: [Text] = []) -> List<Text> {
  reading = reading_of(mail, numbers)
  reading.updates.map(found => {
    "{found.parcel} {found.state.name} {zone.format("%d %H:%M", found.time)}"
  }) + reading.problems.map(problem => "{problem}")
}

pub fn says(body: Str, subject: Str = "", numbers: [Text] = []) -> List<Text> {
  summary(email_with(subject, [body]), numbers)
}

// `sent` is a day of January 2027 and a time, as in "09 14:00".
pub fn email(carrier: Str, sent: Str, body: Str, subject: Str = "Update") -> Text {
  (day, time) = (sent[..2], sent[3..])
  "From a@{carrier}.example Fri Jan {day} {time}:00 2027\nFrom: a@{carrier}.example\n"
    + "Date: {day} Jan 2027 {time}:00 +0000\nSubject: {subject}\n\n{body}\n\n"
}

pub fn update(sent: Str, number: Str, status: Str) -> Text {
  carrier = if number == usps { "usps" } else { "ups" }
  email(carrier, sent, "Tracking number: {number}\nStatus: {status}")
}

pub fn run(mailbox: [Text], orders: Str? = none, options: Str = "") -> CommandResult {
  var outcome = CommandResult {}
  scenarios.run(main.main, autostart: false, () => {
    write_file("mail.mbox", mailbox.join(""))
    if orders is some(text) { write_file("orders.csv", text) }
    shipments = if orders is none { "" } else { "--shipments orders.csv" }
    outcome = run_command("mail.mbox --now 2027-01-14T08:00 {shipments} {options}")
  })

  outcome
}

pub fn printed(text: Str) -> CommandResult { CommandResult { stdout: "{text}\n" } }

pub fn refusal(message: Str) -> CommandResult {
  CommandResult { exit_code: 2, stderr: "parcels: {message}\n" }
}
