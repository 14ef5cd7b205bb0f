// Which of an email's plain and HTML versions is read.
import ./helpers { email_with, summary }

test "the HTML is read if the plain version says too little" {
  expect summary(email_with("", ["Open this in a browser", "Parcel 11111111 is in transit"]))
    == ["11111111 in_transit 06 12:00"]
}

test "the plain version is kept if the HTML says less" {
  expect summary(email_with("Parcel 11111111", ["It is in transit", "See the picture"]))
    == ["11111111 in_transit 06 12:00"]
}

test "the plain version is kept if it has a number and a status" {
  expect summary(email_with("", ["Parcel 11111111 is in transit", "Parcel 22222222 delivered"]))
    == ["11111111 in_transit 06 12:00"]
}
