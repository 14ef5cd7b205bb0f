import ./helpers { says }

const in_the_file: List<Text> = ["774912345678", "774912345689", "AB123456", "15501234567890"]

test "a number from the file needs no label" {
  (written, number) = each(("774912345678", "774912345678"), ("ab123456", "AB123456"))
  expected: List<Text> = ["{number} delivered 06 12:00"]
  text = each(
    "Ref {written} was delivered.",
    "Order 1002 {written} 2 kg Delivered",
    "1002,{written},Delivered",
    "{written}-Delivered",
    "Delivered. See https://x.example/?n={written}&v=2",
  )
  expect says(text, numbers: in_the_file) == expected
    and says("", subject: text, numbers: in_the_file) == expected
  expect says(text) == ["no_number"]
}

test "a number from the file is never found in a longer number" {
  longer = each(
    "9774912345678",
    "7749123456780",
    "X774912345678",
    "774912345678-01",
    "AB-774912345678",
    "774912345678.50",
    "0.774912345678",
  )
  text = "{each("Ref", "Tracking number:")} {longer} was delivered."
  expect says(text, numbers: in_the_file) == says(text)
}

test "a row with a number from the file is no stray" {
  report =
    "Parcel 11111111 In transit\nOrder 2 774912345678 Delivered\nOrder 3 5550001234 Delivered"
  expect says(report, numbers: in_the_file) == [
    "11111111 in_transit 06 12:00",
    "774912345678 delivered 06 12:00",
    `stray_number("5550001234")`,
  ]
}

test "a number from the file may be in groups of any size" {
  (written, number) = each(
    ("7749 1234 5678", "774912345678"),
    ("774912 345678", "774912345678"),
    ("Ab 123456", "AB123456"),
    ("1550 1234 5678 90", "15501234567890"),
  )
  expected: List<Text> = ["{number} delivered 06 12:00"]
  text = "{each("", "Ref ", "Parcel ")}{written} was delivered."
  expect says(text, numbers: in_the_file) == expected
    and says("", subject: text, numbers: in_the_file) == expected
}

test "only single spaces part the groups of a number from the file" {
  expect says(
    "Ref 7749{each("  ", "\t", "-", ", ", "\n")}1234 5678 was delivered.",
    numbers: in_the_file,
  ) == ["no_number"]
  expect says("Delivered: https://x.example/?n=7749 1234 5678", numbers: in_the_file)
    == ["no_number"]
}

test "the groups of a number from the file are never found among those of a longer number" {
  longer = each(
    "7749 1234 5678 9",
    "7749 1234 5678 90123",
    "7749 1234 56789",
    "99 7749 1234 5678",
    "X9 7749 1234 5678",
    "7749 1234 5678-01",
    "AB-7749 1234 5678",
    "1Z 999 A 7749 1234 5678",
    "1Z ABC DEFG 123 456 785",
    "1550 1234 5678 90 Dec 13",
  )
  text = "{each("Ref", "Tracking number:")} {longer} was delivered."
  expect says(text, numbers: ["774912345678", "123456785", "155012345678"]) == says(text)
  expect says("Parcel RR 123 456 785 GB was delivered", numbers: [each("123456785", "RR123456785")])
    == ["RR123456785GB delivered 06 12:00"]
}

test "the longest number in the file is the one that's meant" {
  expect says("Ref 1550 1234 5678 90 delivered", numbers: ["155012345678", "15501234567890"])
    == ["15501234567890 delivered 06 12:00"]
}

test "another column, an order or a date beside the groups isn't one of them" {
  before = each(
    "",
    "1003  ",
    "1003\t",
    "Order 1003 ",
    "Order no. 1003 ",
    "Parcel 1003  ",
    "1/13 ",
    "10:00 ",
    "Dec 13 ",
    "13th of December 2026 ",
    "2026-12-13T10:00 ",
  )
  after = each("", "  2 kg", " 2026-12-13 10:00", " 13 Dec", " 10am", " 1/13")
  row = "{before}#{after} Delivered"
  grouped = says(row.replace("#", "7749 1234 5678"), numbers: in_the_file)
  expect grouped == says(row.replace("#", "774912345678"), numbers: in_the_file)
  expect grouped.size == 1 and grouped[0].starts_with("774912345678 delivered")
}

// The lines of an email, where # stands for one parcel's number and @ for another's.
table Line  | text: Str {
  row       | "Order 7  #  Delivered  Dec 13 10:00"
  other_row | "Order 8 | @ | In transit"
  bare      | "#"
  list      | "# and @ were delivered."
  promise   | "# will be delivered tomorrow."
  hope      | "We hope that @, # were delivered."
  denial    | "I never received #."
  dated     | "Delivered Dec 13 @"
  heading   | "Delivered:"
  status    | "Out for delivery"
  bar       | "Accepted | In transit | Delivered"
  stray     | "Order 9 5550001234 Delivered"
}

test "an email reads the same with numbers from the file as with UPS numbers" (
  subject: Line,
  body: List<Line>,
  is_grouped: Bool,
) {
  texts: List<Text> = [subject.text, body.map(line => line.text).join("\n\n")]
  (first, second) = ("1Z999AA10123456784", "1Z999AA10123456795")
  ups = texts.map(text => text.replace("#", first).replace("@", second))
  gap = if is_grouped { " " } else { "" }
  own = texts.map(text => text.replace("#", "7749{gap}1234{gap}5678").replace("@", "AB{gap}123456"))
  expect says(own[1], subject: own[0], numbers: in_the_file)
    == says(ups[1], subject: ups[0]).map(line => {
      line.replace(first, "774912345678").replace(second, "AB123456")
    })
}

// Rule 2. Without the file, none of these reports has a number, so each is listed.
test "a parcel from the file doesn't get the status of a row whose number the file lacks" {
  (own, other) = each(
    ("774912345678", "7749 1234 5690"),
    ("7749 1234 5678", "1550 1234 5678 91"),
    ("AB123456", "AB123457"),
  )
  before = each("Order 1003  ", "1003  ", "Ref:", "Dec 13 11:00 ")
  report = "Order 1002  {own}  In transit  Dec 13 10:00\n{before}{other}  Delivered  Dec 13 11:00"
  expect says(report) == ["no_number"]
  expect says(report, numbers: in_the_file)
    == ["{own.replace(" ", "")} in_transit 13 10:00", "stray_number(\"{other.replace(" ", "")}\")"]
}

test "a history's rows aren't taken for those of other parcels" {
  history = "774912345678 In transit Dec 12 10:00\n2026-12-13 10:00 Delivered to 1200 5th Ave, order 12345678"
  expect says(history, numbers: in_the_file)
    == ["774912345678 in_transit 12 10:00", "774912345678 delivered 13 10:00"]
}
