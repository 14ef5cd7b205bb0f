import time
import zone { Zone }
import ./email { Email }
import ./phrases { Phrasebook }
import ./updates

const in_the_file: List<Text> = ["774912345678", "774912345689", "AB123456", "15501234567890"]

// Sums up what a body says, with a line for each update and then for each problem.
fn says(body: Str, subject: Str = "", numbers: [Text] = in_the_file) -> List<Text> {
  sent = time.parse("2027-01-14T12:00:00Z")
  email = Email { sender: "", subject, sent, bodies: ["{body}"], damage: none }
  var phrasebook = Phrasebook()
  phrasebook.own_numbers = OwnNumbers(numbers)
  reading = updates.read(email, phrasebook, Zone.new_utc())
  reading.updates.map(update => {
    "{update.parcel} {update.state.name} {zone.format("%d %H:%M", update.time)}"
  }) + reading.problems.map(problem => "{problem}")
}

test "a number from the file needs no label" {
  (written, number) = each(("774912345678", "774912345678"), ("ab123456", "AB123456"))
  expected: List<Text> = ["{number} delivered 14 12:00"]
  text = each(
    "Ref {written} was delivered.",
    "Order 1002 {written} 2 kg Delivered",
    "1002,{written},Delivered",
    "{written}-Delivered",
    "Delivered. See https://x.example/?n={written}&v=2",
  )
  expect says(text) == expected and says("", subject: text) == expected
  expect says(text, numbers: []) == ["no_number"]
}

test "it's never found in a longer number" {
  longer = each(
    "9774912345678",
    "7749123456780",
    "X774912345678",
    "774912345678-01",
    "AB-774912345678",
    "774912345678.50",
    "0.774912345678",
  )
  text = "{each("Ref", "Tracking number:")} {longer} was delivered."
  expect says(text) == says(text, numbers: [])
}

test "a row with a number from the file is no stray" {
  report =
    "Parcel 11111111 In transit\nOrder 2 774912345678 Delivered\nOrder 3 5550001234 Delivered"
  expect says(report) == [
    "11111111 in_transit 14 12:00",
    "774912345678 delivered 14 12:00",
    `stray_number("5550001234")`,
  ]
}
