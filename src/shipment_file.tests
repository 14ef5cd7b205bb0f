import time

fn parsed(text: Str) -> ShipmentFile {
  now = time.parse("2027-01-14T08:00:00Z") else panic("that's a time")
  parse(text, now, Zone.new_utc())
}

fn shown(moment: Moment) -> Text { zone.format("%d %H:%M", moment) }

// Sums up a file, with a line for each parcel and then for each bad row.
fn summary(text: Str) -> List<Text> {
  file = parsed(text)
  file.shipments.by_number.map((number, parcel) => {
    closed = parcel.closed.map(moment => shown(moment)) else "open"
    "{number} {parcel.orders.keys().join("+")} {shown(parcel.shipped)} {closed}"
  }) + file.bad_rows.map(bad => "row {bad.row} {bad.column.name} {bad.order}")
}

fn rows(text: Str) -> List<Text> { summary("order,tracking,shipped,closed\n{text}") }

test "columns have any order and case, and other columns and spaces are ignored" {
  text = "\u{feff}Name, SHIPPED ,Tracking,name,Order\r\n"
    + "\"Doe, Jane\", 2027-01-09 , \"ab-1234 56\" ,,\u{a0}7 ,more\r\n"
  expect summary(text) == ["AB123456 7 09 00:00 open"]
}

test "a missing column is named" {
  expect parsed(each("", "tracking,shipped\n")) fails MissingColumn { column: :order }
  expect parsed("order,number,shipped\n") fails MissingColumn { column: :tracking }
  expect parsed("order,tracking,closed\n") fails MissingColumn { column: :shipped }
}

test "broken quoting is refused, since it may have swallowed rows" {
  expect rows("\"1,11111111,2027-01-09\n2,22222222,2027-01-09\n") fails csv.ParseError {
    line: 2,
    ..,
  }
}

test "a row with empty tracking is skipped, whatever else it has" {
  expect rows("1,,soon,yes\n,  ,,\n2\n").is_empty()
}

test "a bad row is listed with its first bad column" {
  expect rows(
    ",x,soon,yes\n2,x,soon,yes\n3,11111111,soon,yes\n4,11111111,2027-01-09,yes\n5,11111111"
  ) == ["row 2 order ", "row 3 tracking 2", "row 4 shipped 3", "row 5 closed 4", "row 6 shipped 5"]
}

test "a number needs 8 letters and digits, 5 of them digits" {
  expect rows("1,abc 12-345,2027-01-09") == ["ABC12345 1 09 00:00 open"]
  number = each("123-45 67", "ABCD1234", "9.4001E+21", "ÄBC12345", "1234_5678", "-")
  expect rows("1,{number},2027-01-09") == ["row 2 tracking 1"]
}

test "rows are numbered as in a spreadsheet" {
  expect rows("\n1,,\"two\nlines\"\n2,x") == ["row 4 tracking 2"]
}

test "rows with one number are one parcel, with the earliest times" {
  text = """
    2,1111 1111,2027-01-09,2027-01-12
    3,22222222,2027-01-01,
    1,1111-1111,2027-01-08T10:00+01:00,2027-01-11
    2,11111111,2027-01-20,2027-01-14T08:00
    """
  expect rows(text) == ["11111111 2+1 08 09:00 11 00:00", "22222222 3 01 00:00 open"]
}

test "one row that isn't closed yet keeps its parcel open" {
  lines: List<Text> = ["1,11111111,2027-01-09,2027-01-10", "1,11111111,2027-01-09,2027-01-11"]
  var all = copy lines
  all.insert(each(0..=2), "1,11111111,2027-01-09,{each("", "2027-01-14T08:01")}")
  expect rows(all.join("\n")) == ["11111111 1 09 00:00 open"]
}

test "a bad row adds nothing to its parcel" {
  expect rows("1,11111111,2027-01-09,2027-01-10\n2,11111111,2027-01-01,yes")
    == ["11111111 1 09 00:00 10 00:00", "row 3 closed 2"]
}
