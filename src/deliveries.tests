// Runs the whole program on emails that are easy to take for a delivery, or to miss one in.
import server/scenarios { CommandResult, run_command, write_file }
import ./main

// `sent` is a day in January 2027 and an hour, in UTC.
fn mail(carrier: Str, sent: (Int, Int), subject: Str, body: Str) -> Text {
  sender = "a@{carrier}.example"
  date = "{sent.0} Jan 2027 {sent.1.zero_pad(2)}:00:00 +0000"
  "From {sender} Fri Jan 15 00:00:00 2027\nFrom: {sender}\nDate: {date}\nSubject: {subject}\n\n{body}\n\n"
}

fn expect_output(options: Str, mailbox: [Text], output: Str) {
  scenarios.run(main.main, autostart: false, () => {
    expect run_command("- --now 2027-01-15T08:00 {options}", input: mailbox.join(""))
      == CommandResult { stdout: output }
  })
}

test "an advertisement doesn't keep a parcel off the stuck list" with scenarios {
  mailbox = [
    mail(
      "ups",
      (4, 9),
      "Your package 1Z999AA10123456784 is on its way",
      "Scheduled delivery: Friday.\n\nHave your packages delivered to a locker near you.",
    ),
    mail(
      "ups",
      (6, 9),
      "Your package 1Z999AA10123456784 is delayed",
      "We are sorry.\n\nOver 20 million parcels delivered every day.",
    ),
  ]
  lists = """
    1 parcel in 2 emails, as of 2027-01-15 08:00

    Stuck (1)
      1Z999AA10123456784  delayed  last moved 2027-01-04 09:00 (10 days)  ups.example

    Delivered (0)

    Returned (0)

    On the way (0)

    Doesn't make sense (0)

    """
  expect_output("", mailbox, lists)
}

test "under a subject with another state, a delivery needs a time" with scenarios {
  mailbox = [
    mail(
      "ups",
      (6, 16),
      "Your package 1Z999AA10123456784 is on its way",
      "Your package was delivered at 2:15 pm on January 6, 2027.",
    ),
    mail(
      "ups",
      (6, 17),
      "Your package 1Z999AA10123456795 has shipped",
      "Your package is in transit.\n\nOver 20 million parcels delivered every day.",
    ),
  ]
  timelines = """
    1Z999AA10123456784: delivered
      2027-01-06 14:15  delivered  email 1

    1Z999AA10123456795: in transit
      2027-01-06 17:00  in transit  email 2

    """
  expect_output("--timelines", mailbox, timelines)
}

test "a promise to have a parcel delivered is no status" with scenarios {
  subject = "Update on 1Z999AA10123456784"
  mailbox = [
    mail("ups", (13, 9), subject, "Your package is in transit."),
    mail("ups", (14, 7), subject, "We aim to have your parcel delivered today."),
  ]
  lists = """
    1 parcel in 2 emails, as of 2027-01-15 08:00

    Stuck (0)

    Delivered (0)

    Returned (0)

    On the way (1)
      1Z999AA10123456784  in transit  last moved 2027-01-13 09:00 (1 day)  ups.example

    Doesn't make sense (1)
      email 2  1Z999AA10123456784: no known status  ups.example "Update on 1Z999AA10123456784"

    """
  expect_output("", mailbox, lists)
}

test "to have delivered it is a delivery" with scenarios {
  mailbox = [
    mail("ups", (6, 12), "Update on 1Z999AA10123456784", "We have delivered your parcel."),
    mail("ups", (6, 13), "Update on 1Z999AA10123456795", "Your parcels have been delivered."),
  ]
  timelines = """
    1Z999AA10123456784: delivered
      2027-01-06 12:00  delivered  email 1

    1Z999AA10123456795: delivered
      2027-01-06 13:00  delivered  email 2

    """
  expect_output("--timelines", mailbox, timelines)
}

test "a parcel that's delivered to its sender is returned" with scenarios {
  mailbox = [
    mail(
      "usps",
      (4, 9),
      "USPS 9400111899223197428490",
      "Your item is being returned to the sender.",
    ),
    mail(
      "usps",
      (6, 12),
      "USPS 9400111899223197428490",
      "Your item has been delivered to the original sender at 11:20 am on January 6, 2027.",
    ),
    mail(
      "usps",
      (7, 12),
      "USPS 9400111899223197428506",
      "Delivered, To Original Sender\nJanuary 7, 2027 10:05 am",
    ),
  ]
  lists = """
    2 parcels in 3 emails, as of 2027-01-15 08:00

    Stuck (0)

    Delivered (0)

    Returned (2)
      9400111899223197428506  2027-01-07 10:05  usps.example
      9400111899223197428490  2027-01-06 11:20  usps.example

    On the way (0)

    Doesn't make sense (0)

    """
  expect_output("", mailbox, lists)
}

test "a parcel that's collected at the post office is delivered" with scenarios {
  mailbox = [
    mail("usps", (4, 9), "USPS 9400111899223197428490", "Your item is available for pickup."),
    mail(
      "usps",
      (6, 12),
      "Item Delivered, Individual Picked Up at Post Office 9400111899223197428490",
      "Your item was picked up at the post office at 11:20 am on January 6, 2027 in AUSTIN, TX 78701.",
    ),
  ]
  lists = """
    1 parcel in 2 emails, as of 2027-01-15 08:00

    Stuck (0)

    Delivered (1)
      9400111899223197428490  2027-01-06 11:20  usps.example

    Returned (0)

    On the way (0)

    Doesn't make sense (0)

    """
  expect_output("", mailbox, lists)
}

test "one that's just picked up is accepted" with scenarios {
  subject = "USPS 9400111899223197428490"
  mailbox = [
    mail("usps", (2, 17), subject, "Your item was picked up at 3:00 pm on January 2, 2027."),
    mail(
      "usps",
      (6, 12),
      subject,
      "Your item was picked up at a postal facility at 11:20 am on January 6, 2027.",
    ),
  ]
  timeline = """
    9400111899223197428490: delivered
      2027-01-02 15:00  accepted   email 1
      2027-01-06 11:20  delivered  email 2

    """
  expect_output("--parcel 9400111899223197428490", mailbox, timeline)
}

// These are README.md's examples.
test "the owner can switch off wording that's still mistaken for a delivery" with scenarios {
  mailbox = [
    mail("ups", (6, 9), "Parcel 11111111", "Over 20 million parcels delivered every day."),
    mail("ups", (6, 9), "Parcel 22222222", "Delivered to your door on Friday."),
    mail("ups", (6, 9), "Parcel 33333333", "Delivered to ACME Shop."),
    mail("ups", (6, 9), "Parcel 44444444", "Delivered to your door."),
  ]
  own = """
    million parcels delivered,ignore
    delivered to your door on Friday,ignore
    delivered to ACME Shop,returned
    """
  timelines = """
    33333333: returned
      2027-01-06 09:00  returned  email 3

    44444444: delivered
      2027-01-06 09:00  delivered  email 4

    """
  scenarios.run(main.main, autostart: false, () => {
    write_file("own", own)
    expect run_command("- --now 2027-01-15 --timelines --phrases own", input: mailbox.join(""))
      == CommandResult { stdout: timelines }
  })
}

test "a row whose number isn't recognized doesn't deliver the parcel above it" with scenarios {
  mailbox = [
    mail(
      "ups",
      (6, 18),
      "Daily report",
      "Order 1001  1Z999AA10123456784  In transit  2027-01-06 08:00\nOrder 1002  774912345678  Delivered  2027-01-06 10:00",
    ),
    mail(
      "ups",
      (14, 18),
      "Update on 1Z999AA10123456795",
      "Order 1234567890 was delivered at 10:00 on January 14.",
    ),
  ]
  lists = """
    2 parcels in 2 emails, as of 2027-01-15 08:00

    Stuck (1)
      1Z999AA10123456784  in transit  last moved 2027-01-06 08:00 (9 days)  ups.example

    Delivered (1)
      1Z999AA10123456795  2027-01-14 10:00  ups.example

    Returned (0)

    On the way (0)

    Doesn't make sense (1)
      email 1  774912345678: may be a tracking number  ups.example "Daily report"

    """
  expect_output("", mailbox, lists)
}

test "a heading with no colon doesn't deliver the parcel above it" with scenarios {
  mailbox = [
    mail(
      "ups",
      (14, 9),
      "Daily report",
      "On the road\n1Z999AA10123456784\n\nDelivered\n1Z999AA10123456795",
    ),
    mail(
      "ups",
      (14, 10),
      "Daily report",
      "1Z999AA10123456806\nIn transit\n\n1Z999AA10123456817\nDelivered",
    ),
  ]
  lists = """
    2 parcels in 2 emails, as of 2027-01-15 08:00

    Stuck (0)

    Delivered (1)
      1Z999AA10123456817  2027-01-14 10:00  ups.example

    Returned (0)

    On the way (1)
      1Z999AA10123456806  in transit  last moved 2027-01-14 10:00 (0 days)  ups.example

    Doesn't make sense (2)
      email 1  1Z999AA10123456784: can't tell which status is meant  ups.example "Daily report"
      email 1  1Z999AA10123456795: can't tell which status is meant  ups.example "Daily report"

    """
  expect_output("", mailbox, lists)
}

test "a reply that denies the delivery doesn't deliver the parcel" with scenarios {
  mailbox = [
    mail("ups", (13, 9), "Re: Delivered: 1Z999AA10123456784", "My parcel has not been delivered."),
    mail("ups", (13, 10), "Delivered: 1Z999AA10123456795", "If it wasn't delivered, call us."),
    mail(
      "ups",
      (14, 18),
      "Delivered: 1Z999AA10123456806",
      "It was not delivered on Tuesday. It was delivered at 10:00 on January 14.",
    ),
  ]
  lists = """
    2 parcels in 3 emails, as of 2027-01-15 08:00

    Stuck (0)

    Delivered (2)
      1Z999AA10123456806  2027-01-14 10:00  ups.example
      1Z999AA10123456795  2027-01-13 10:00  ups.example

    Returned (0)

    On the way (0)

    Doesn't make sense (1)
      email 1  1Z999AA10123456784: can't tell which status is meant  ups.example "Re: Delivered: 1Z999AA10123456784"

    """
  expect_output("", mailbox, lists)
}

test "a progress bar doesn't take a delayed parcel off the stuck list" with scenarios {
  mailbox = [
    mail("ups", (4, 9), "Update on 1Z999AA10123456784", "Your parcel is in transit."),
    mail(
      "ups",
      (13, 9),
      "Your parcel 1Z999AA10123456784 is delayed",
      "Accepted | In transit | Out for delivery | Delivered\n\nWe are sorry.",
    ),
    mail(
      "ups",
      (13, 10),
      "Your order 1Z999AA10123456795 has shipped",
      "Label created\nIn transit\nOut for delivery\nDelivered",
    ),
    mail(
      "ups",
      (14, 9),
      "Your order 1Z999AA10123456806 has shipped",
      "It left our hub and is out for delivery.",
    ),
  ]
  lists = """
    3 parcels in 4 emails, as of 2027-01-15 08:00

    Stuck (1)
      1Z999AA10123456784  delayed  last moved 2027-01-04 09:00 (10 days)  ups.example

    Delivered (0)

    Returned (0)

    On the way (2)
      1Z999AA10123456795  accepted          last moved 2027-01-13 10:00 (1 day)   ups.example
      1Z999AA10123456806  out for delivery  last moved 2027-01-14 09:00 (0 days)  ups.example

    Doesn't make sense (0)

    """
  expect_output("", mailbox, lists)
}

test "a parcel that's still in transit gets stuck" with scenarios {
  mailbox = [
    mail("ups", (4, 9), "Update on 1Z999AA10123456784", "Your parcel is in transit."),
    mail("ups", (10, 9), "Update on 1Z999AA10123456784", "Your parcel is still in transit."),
    mail(
      "ups",
      (14, 9),
      "Update on 1Z999AA10123456784",
      "Your parcel has been in transit since January 4.",
    ),
    mail("ups", (4, 10), "Update on 1Z999AA10123456795", "Your parcel is in transit."),
    mail("ups", (13, 9), "Update on 1Z999AA10123456795", "Your parcel is in transit."),
  ]
  lists = """
    2 parcels in 5 emails, as of 2027-01-15 08:00

    Stuck (1)
      1Z999AA10123456784  delayed  last moved 2027-01-04 09:00 (10 days)  ups.example

    Delivered (0)

    Returned (0)

    On the way (1)
      1Z999AA10123456795  in transit  last moved 2027-01-13 09:00 (1 day)  ups.example

    Doesn't make sense (0)

    """
  expect_output("", mailbox, lists)
}

test "a notice that it's still in transit is a delay, at the notice's own time" with scenarios {
  mailbox = [
    mail("ups", (4, 9), "Update on 1Z999AA10123456784", "Your parcel is in transit."),
    mail("ups", (10, 9), "Update on 1Z999AA10123456784", "Your parcel is still in transit."),
    mail(
      "ups",
      (14, 9),
      "Update on 1Z999AA10123456784",
      "Your parcel has been in transit since January 4.",
    ),
  ]
  timeline = """
    1Z999AA10123456784: delayed
      2027-01-04 09:00  in transit  email 1
      2027-01-10 09:00  delayed     email 2
      2027-01-14 09:00  delayed     email 3

    """
  expect_output("--parcel 1Z999AA10123456784", mailbox, timeline)
}

test "an address or a footer doesn't date an event" with scenarios {
  mailbox = [
    mail(
      "ups",
      (14, 18),
      "Update on 1Z999AA10123456784",
      "Your parcel was delivered to 12 August Drive.",
    ),
    mail(
      "ups",
      (14, 9),
      "Update on 1Z999AA10123456795",
      "Your parcel is out for delivery.\n\nPrivacy notice\nLast updated: March 3, 2026",
    ),
    mail(
      "ups",
      (14, 18),
      "Update on 1Z999AA10123456806",
      "Status: Out for delivery\nLast updated: January 14, 2027 07:30",
    ),
  ]
  lists = """
    3 parcels in 3 emails, as of 2027-01-15 08:00

    Stuck (0)

    Delivered (1)
      1Z999AA10123456784  2027-01-14 18:00  ups.example

    Returned (0)

    On the way (2)
      1Z999AA10123456806  out for delivery  last moved 2027-01-14 07:30 (1 day)   ups.example
      1Z999AA10123456795  out for delivery  last moved 2027-01-14 09:00 (0 days)  ups.example

    Doesn't make sense (0)

    """
  expect_output("", mailbox, lists)
}
