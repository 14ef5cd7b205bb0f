fn numbers(text: Str) -> List<Text> {
  find_all(Passage(text), OwnNumbers([])).map(found => found.number)
}

test "a known shape needs no label" {
  expect numbers("Re: 1z999aa10123456784, RR123456785GB (9400100000000000000006)")
    == ["1Z999AA10123456784", "RR123456785GB", "9400100000000000000006"]
}

test "a number of no known shape is found after a label" {
  label = each("Tracking number:", "Tracking ID\n", "Waybill no.", "parcel #", "tracking number is")
  expect numbers("Your {label} 1234567890.") == ["1234567890"]
}

test "order numbers, phone numbers and dates aren't tracking numbers" {
  expect numbers(
    each(
      "Order number: 774912345678",
      "Order number\n774912345678\nThanks",
      "Shipment reference 774912345678",
      "Call 18005551234, or us on 020 123 456 or write",
      "Thanks for your parcel. 18005551234 is our number",
      "Tracking\n2027-01-05 10:00",
      "Parcel 05-Jan-2027",
      "Your parcel yesterday",
      "",
    )
  ).is_empty()
}

test "a number is the same however it's grouped" {
  expect numbers("1Z 999 AA1 01 2345 6784 is here") == ["1Z999AA10123456784"]
  expect numbers("Item 9400 1000 0000 0000 0000 06") == ["9400100000000000000006"]
  expect numbers("Your parcel RR 1234 5678 5GB is here") == ["RR123456785GB"]
  expect numbers("Parcel 1550 1234 5678 90 is here") == ["15501234567890"]
  expect numbers("Tracking code AB-1234-5678") == ["AB12345678"]
  expect normalized("ab-1234 5678") == "AB12345678"
}

test "a date after a number isn't part of it" {
  date = each("05 Jan 2027", "2027-01-05", "14:30", "01/05/2027")
  expect numbers("Tracking 7749 1234 5678 {date}") == ["774912345678"]
  expect numbers("9400 1000 0000 0000 0000 {date}") == ["94001000000000000000"]
}

test "one label covers a list" {
  expect numbers("Parcels 1234567890, 1234567891 and 1234567892\n18005551234")
    == ["1234567890", "1234567891", "1234567892"]
}

test "a table's rows begin with their numbers" {
  expect numbers("Number Status\n774912345678 Delivered\n774912345679 | In transit")
    == ["774912345678", "774912345679"]
}

test "only a known shape counts in a link" {
  expect numbers("https://x.example/?tracking=12345678&n=1Z999AA10123456784 Parcel 87654321")
    == ["1Z999AA10123456784", "87654321"]
}
