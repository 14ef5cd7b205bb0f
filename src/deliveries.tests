// Runs the whole program on emails that are easy to take for a delivery, or to miss one in.
import server/scenarios
import ./helpers { email, notice, printed, run, ups_a, ups_b, ups_c }

const now = "2027-01-15T08:00"

test "an advertisement doesn't keep a parcel off the stuck list" with scenarios {
  mailbox = [
    email(
      "ups",
      "04 09:00",
      "Scheduled delivery: Friday.\n\nHave your packages delivered to a locker near you.",
      subject: "Your package 1Z999AA10123456784 is on its way",
    ),
    email(
      "ups",
      "06 09:00",
      "We are sorry.\n\nOver 20 million parcels delivered every day.",
      subject: "Your package 1Z999AA10123456784 is delayed",
    ),
  ]
  lists = """
    1 parcel in 2 emails, as of 2027-01-15 08:00

    Stuck (1)
      1Z999AA10123456784  delayed  last moved 2027-01-04 09:00 (10 days)  ups.example

    Delivered (0)

    Returned (0)

    On the way (0)

    Doesn't make sense (0)
    """
  expect run(mailbox, now: now) == printed(lists)
}

test "under a subject with another state, a delivery needs a time" with scenarios {
  mailbox = [
    email(
      "ups",
      "06 16:00",
      "Your package was delivered at 2:15 pm on January 6, 2027.",
      subject: "Your package 1Z999AA10123456784 is on its way",
    ),
    email(
      "ups",
      "06 17:00",
      "Your package is in transit.\n\nOver 20 million parcels delivered every day.",
      subject: "Your package 1Z999AA10123456795 has shipped",
    ),
  ]
  timelines = """
    1Z999AA10123456784: delivered
      2027-01-06 14:15  delivered  email 1

    1Z999AA10123456795: in transit
      2027-01-06 17:00  in transit  email 2
    """
  expect run(mailbox, options: "--timelines", now: now) == printed(timelines)
}

test "a promise to have a parcel delivered is no status" with scenarios {
  subject = "Update on 1Z999AA10123456784"
  mailbox = [
    email("ups", "13 09:00", "Your package is in transit.", subject),
    email("ups", "14 07:00", "We aim to have your parcel delivered today.", subject),
  ]
  lists = """
    1 parcel in 2 emails, as of 2027-01-15 08:00

    Stuck (0)

    Delivered (0)

    Returned (0)

    On the way (1)
      1Z999AA10123456784  in transit  last moved 2027-01-13 09:00 (1 day)  ups.example

    Doesn't make sense (1)
      email 2  1Z999AA10123456784: no known status  ups.example "Update on 1Z999AA10123456784"
    """
  expect run(mailbox, now: now) == printed(lists)
}

test "'we have delivered' and 'have been delivered' are deliveries" with scenarios {
  mailbox = [
    email(
      "ups",
      "06 12:00",
      "We have delivered your parcel.",
      subject: "Update on 1Z999AA10123456784",
    ),
    email(
      "ups",
      "06 13:00",
      "Your parcels have been delivered.",
      subject: "Update on 1Z999AA10123456795",
    ),
  ]
  timelines = """
    1Z999AA10123456784: delivered
      2027-01-06 12:00  delivered  email 1

    1Z999AA10123456795: delivered
      2027-01-06 13:00  delivered  email 2
    """
  expect run(mailbox, options: "--timelines", now: now) == printed(timelines)
}

test "a parcel that's delivered to its sender is returned" with scenarios {
  mailbox = [
    email(
      "usps",
      "04 09:00",
      "Your item is being returned to the sender.",
      subject: "USPS 9400111899223197428490",
    ),
    email(
      "usps",
      "06 12:00",
      "Your item has been delivered to the original sender at 11:20 am on January 6, 2027.",
      subject: "USPS 9400111899223197428490",
    ),
    email(
      "usps",
      "07 12:00",
      "Delivered, To Original Sender\nJanuary 7, 2027 10:05 am",
      subject: "USPS 9400111899223197428506",
    ),
  ]
  lists = """
    2 parcels in 3 emails, as of 2027-01-15 08:00

    Stuck (0)

    Delivered (0)

    Returned (2)
      9400111899223197428506  2027-01-07 10:05  usps.example
      9400111899223197428490  2027-01-06 11:20  usps.example

    On the way (0)

    Doesn't make sense (0)
    """
  expect run(mailbox, now: now) == printed(lists)
}

test "a parcel that's collected at the post office is delivered" with scenarios {
  mailbox = [
    email(
      "usps",
      "04 09:00",
      "Your item is available for pickup.",
      subject: "USPS 9400111899223197428490",
    ),
    email(
      "usps",
      "06 12:00",
      "Your item was picked up at the post office at 11:20 am on January 6, 2027 in AUSTIN, TX 78701.",
      subject: "Item Delivered, Individual Picked Up at Post Office 9400111899223197428490",
    ),
  ]
  lists = """
    1 parcel in 2 emails, as of 2027-01-15 08:00

    Stuck (0)

    Delivered (1)
      9400111899223197428490  2027-01-06 11:20  usps.example

    Returned (0)

    On the way (0)

    Doesn't make sense (0)
    """
  expect run(mailbox, now: now) == printed(lists)
}

test "a plain pickup is an acceptance, and one at a postal facility is a delivery" with scenarios {
  subject = "USPS 9400111899223197428490"
  mailbox = [
    email("usps", "02 17:00", "Your item was picked up at 3:00 pm on January 2, 2027.", subject),
    email(
      "usps",
      "06 12:00",
      "Your item was picked up at a postal facility at 11:20 am on January 6, 2027.",
      subject,
    ),
  ]
  timeline = """
    9400111899223197428490: delivered
      2027-01-02 15:00  accepted   email 1
      2027-01-06 11:20  delivered  email 2
    """
  expect run(mailbox, options: "--parcel 9400111899223197428490", now: now) == printed(timeline)
}

// These are README.md's examples.
test "the owner can switch off wording that's still mistaken for a delivery" with scenarios {
  mailbox = [
    email(
      "ups",
      "06 09:00",
      "Over 20 million parcels delivered every day.",
      subject: "Parcel 11111111",
    ),
    email("ups", "06 09:00", "Delivered to your door on Friday.", subject: "Parcel 22222222"),
    email("ups", "06 09:00", "Delivered to ACME Shop.", subject: "Parcel 33333333"),
    email("ups", "06 09:00", "Delivered to your door.", subject: "Parcel 44444444"),
  ]
  own = """
    million parcels delivered,ignore
    delivered to your door on Friday,ignore
    delivered to ACME Shop,returned
    """
  timelines = """
    33333333: returned
      2027-01-06 09:00  returned  email 3

    44444444: delivered
      2027-01-06 09:00  delivered  email 4
    """
  expect run(mailbox, options: "--timelines", now: now, phrases: own) == printed(timelines)
}

test "a row whose number isn't recognized doesn't deliver the parcel above it" with scenarios {
  mailbox = [
    email(
      "ups",
      "06 18:00",
      "Order 1001  1Z999AA10123456784  In transit  2027-01-06 08:00\nOrder 1002  774912345678  Delivered  2027-01-06 10:00",
      subject: "Daily report",
    ),
    email(
      "ups",
      "14 18:00",
      "Order 1234567890 was delivered at 10:00 on January 14.",
      subject: "Update on 1Z999AA10123456795",
    ),
  ]
  lists = """
    2 parcels in 2 emails, as of 2027-01-15 08:00

    Stuck (1)
      1Z999AA10123456784  in transit  last moved 2027-01-06 08:00 (9 days)  ups.example

    Delivered (1)
      1Z999AA10123456795  2027-01-14 10:00  ups.example

    Returned (0)

    On the way (0)

    Doesn't make sense (1)
      email 1  774912345678: may be a tracking number  ups.example "Daily report"
    """
  expect run(mailbox, now: now) == printed(lists)
}

test "a heading with no colon doesn't deliver the parcel above it" with scenarios {
  mailbox = [
    email(
      "ups",
      "14 09:00",
      "On the road\n1Z999AA10123456784\n\nDelivered\n1Z999AA10123456795",
      subject: "Daily report",
    ),
    email(
      "ups",
      "14 10:00",
      "1Z999AA10123456806\nIn transit\n\n1Z999AA10123456817\nDelivered",
      subject: "Daily report",
    ),
  ]
  lists = """
    2 parcels in 2 emails, as of 2027-01-15 08:00

    Stuck (0)

    Delivered (1)
      1Z999AA10123456817  2027-01-14 10:00  ups.example

    Returned (0)

    On the way (1)
      1Z999AA10123456806  in transit  last moved 2027-01-14 10:00 (0 days)  ups.example

    Doesn't make sense (2)
      email 1  1Z999AA10123456784: can't tell which status is meant  ups.example "Daily report"
      email 1  1Z999AA10123456795: can't tell which status is meant  ups.example "Daily report"
    """
  expect run(mailbox, now: now) == printed(lists)
}

test "a reply that denies the delivery doesn't deliver the parcel" with scenarios {
  mailbox = [
    email(
      "ups",
      "13 09:00",
      "My parcel has not been delivered.",
      subject: "Re: Delivered: 1Z999AA10123456784",
    ),
    email(
      "ups",
      "13 10:00",
      "If it wasn't delivered, call us.",
      subject: "Delivered: 1Z999AA10123456795",
    ),
    email(
      "ups",
      "14 18:00",
      "It was not delivered on Tuesday. It was delivered at 10:00 on January 14.",
      subject: "Delivered: 1Z999AA10123456806",
    ),
  ]
  lists = """
    2 parcels in 3 emails, as of 2027-01-15 08:00

    Stuck (0)

    Delivered (2)
      1Z999AA10123456806  2027-01-14 10:00  ups.example
      1Z999AA10123456795  2027-01-13 10:00  ups.example

    Returned (0)

    On the way (0)

    Doesn't make sense (1)
      email 1  1Z999AA10123456784: can't tell which status is meant  ups.example "Re: Delivered: 1Z999AA10123456784"
    """
  expect run(mailbox, now: now) == printed(lists)
}

test "a progress bar doesn't take a delayed parcel off the stuck list" with scenarios {
  mailbox = [
    email("ups", "04 09:00", "Your parcel is in transit.", subject: "Update on 1Z999AA10123456784"),
    email(
      "ups",
      "13 09:00",
      "Accepted | In transit | Out for delivery | Delivered\n\nWe are sorry.",
      subject: "Your parcel 1Z999AA10123456784 is delayed",
    ),
    email(
      "ups",
      "13 10:00",
      "Label created\nIn transit\nOut for delivery\nDelivered",
      subject: "Your order 1Z999AA10123456795 has shipped",
    ),
    email(
      "ups",
      "14 09:00",
      "It left our hub and is out for delivery.",
      subject: "Your order 1Z999AA10123456806 has shipped",
    ),
  ]
  lists = """
    3 parcels in 4 emails, as of 2027-01-15 08:00

    Stuck (1)
      1Z999AA10123456784  delayed  last moved 2027-01-04 09:00 (10 days)  ups.example

    Delivered (0)

    Returned (0)

    On the way (2)
      1Z999AA10123456795  accepted          last moved 2027-01-13 10:00 (1 day)   ups.example
      1Z999AA10123456806  out for delivery  last moved 2027-01-14 09:00 (0 days)  ups.example

    Doesn't make sense (0)
    """
  expect run(mailbox, now: now) == printed(lists)
}

test "a parcel that's still in transit gets stuck" with scenarios {
  mailbox = [
    email("ups", "04 09:00", "Your parcel is in transit.", subject: "Update on 1Z999AA10123456784"),
    email(
      "ups",
      "10 09:00",
      "Your parcel is still in transit.",
      subject: "Update on 1Z999AA10123456784",
    ),
    email(
      "ups",
      "14 09:00",
      "Your parcel has been in transit since January 4.",
      subject: "Update on 1Z999AA10123456784",
    ),
    email("ups", "04 10:00", "Your parcel is in transit.", subject: "Update on 1Z999AA10123456795"),
    email("ups", "13 09:00", "Your parcel is in transit.", subject: "Update on 1Z999AA10123456795"),
  ]
  lists = """
    2 parcels in 5 emails, as of 2027-01-15 08:00

    Stuck (1)
      1Z999AA10123456784  delayed  last moved 2027-01-04 09:00 (10 days)  ups.example

    Delivered (0)

    Returned (0)

    On the way (1)
      1Z999AA10123456795  in transit  last moved 2027-01-13 09:00 (1 day)  ups.example

    Doesn't make sense (0)
    """
  expect run(mailbox, now: now) == printed(lists)
}

test "a notice that it's still in transit is a delay, at the notice's own time" with scenarios {
  mailbox = [
    email("ups", "04 09:00", "Your parcel is in transit.", subject: "Update on 1Z999AA10123456784"),
    email(
      "ups",
      "10 09:00",
      "Your parcel is still in transit.",
      subject: "Update on 1Z999AA10123456784",
    ),
    email(
      "ups",
      "14 09:00",
      "Your parcel has been in transit since January 4.",
      subject: "Update on 1Z999AA10123456784",
    ),
  ]
  timeline = """
    1Z999AA10123456784: delayed
      2027-01-04 09:00  in transit  email 1
      2027-01-10 09:00  delayed     email 2
      2027-01-14 09:00  delayed     email 3
    """
  expect run(mailbox, options: "--parcel 1Z999AA10123456784", now: now) == printed(timeline)
}

test "an address or a footer doesn't date an event" with scenarios {
  mailbox = [
    email(
      "ups",
      "14 18:00",
      "Your parcel was delivered to 12 August Drive.",
      subject: "Update on 1Z999AA10123456784",
    ),
    email(
      "ups",
      "14 09:00",
      "Your parcel is out for delivery.\n\nPrivacy notice\nLast updated: March 3, 2026",
      subject: "Update on 1Z999AA10123456795",
    ),
    email(
      "ups",
      "14 18:00",
      "Status: Out for delivery\nLast updated: January 14, 2027 07:30",
      subject: "Update on 1Z999AA10123456806",
    ),
  ]
  lists = """
    3 parcels in 3 emails, as of 2027-01-15 08:00

    Stuck (0)

    Delivered (1)
      1Z999AA10123456784  2027-01-14 18:00  ups.example

    Returned (0)

    On the way (2)
      1Z999AA10123456806  out for delivery  last moved 2027-01-14 07:30 (1 day)   ups.example
      1Z999AA10123456795  out for delivery  last moved 2027-01-14 09:00 (0 days)  ups.example

    Doesn't make sense (0)
    """
  expect run(mailbox, now: now) == printed(lists)
}

test "a subject's delivery is unclear if the body takes it back, or may mean a return"
    with scenarios {
  report = "Parcel 11111111 was delivered.\nParcel 22222222 was not delivered.\n"
    + "Parcel 33333333 was delivered today to our depot."
  emails: List<(Str, Str)> = [
    ("Delivered: parcels 11111111, 22222222, 33333333", report),
    ("Parcels returned to sender", "Parcel 44444444 delivered\nParcel 55555555 delivered"),
    (
      "Parcel 66666666 delivered",
      "Jan 4 10:00 Departed\nIt was meant to have been delivered yesterday.",
    ),
    ("Parcel 77777777 delivered", "Jan 4 10:00 Departed\nIt has not been delivered."),
  ]
  mailbox = emails.map(((subject, body)) => email("ups", "06 12:00", body, subject))
  lists = """
    2 parcels in 4 emails, as of 2027-01-07 08:00

    Stuck (0)

    Delivered (1)
      11111111  2027-01-06 12:00  ups.example

    Returned (0)

    On the way (1)
      66666666  in transit  last moved 2027-01-04 10:00 (2 days)  ups.example

    Doesn't make sense (6)
      email 1  22222222: can't tell which status is meant  ups.example "Delivered: parcels 11111111, 22222222, 33333333"
      email 1  33333333: can't tell which status is meant  ups.example "Delivered: parcels 11111111, 22222222, 33333333"
      email 2  44444444: can't tell which status is meant  ups.example "Parcels returned to sender"
      email 2  55555555: can't tell which status is meant  ups.example "Parcels returned to sender"
      email 3  66666666: can't tell which status is meant  ups.example "Parcel 66666666 delivered"
      email 4  77777777: can't tell which status is meant  ups.example "Parcel 77777777 delivered"
    """
  expect run(mailbox, now: "2027-01-07T08:00") == printed(lists)
}

test "a parcel may be called a consignment, a waybill, an order or a shipment" with scenarios {
  mailbox = [
    email("ups", "06 12:00", "We delivered consignment 11111111 today to the sender."),
    email("ups", "06 13:00", "Parcel 22222222 and waybill 33333333 were delivered."),
    email("ups", "06 14:00", "I have not received my order.", "Delivered: parcel 44444444"),
    email("ups", "06 15:00", "We delivered shipment 55555555 today to a pickup point."),
  ]
  lists = """
    4 parcels in 4 emails, as of 2027-01-07 08:00

    Stuck (0)

    Delivered (2)
      22222222  2027-01-06 13:00  ups.example
      33333333  2027-01-06 13:00  ups.example

    Returned (1)
      11111111  2027-01-06 12:00  ups.example

    On the way (1)
      55555555  ready for pickup  last moved 2027-01-06 15:00 (0 days)  ups.example

    Doesn't make sense (1)
      email 3  44444444: can't tell which status is meant  ups.example "Delivered: parcel 44444444"
    """
  expect run(mailbox, now: "2027-01-07T08:00") == printed(lists)
}

test "a finished parcel has the time that it first finished, and its latest sender" with scenarios {
  mailbox = [
    notice("04 10:00", ups_a, "Your parcel was delivered."),
    email("post", "06 10:00", "Tracking number: {ups_a}\nYour parcel was delivered."),
    notice("04 18:00", ups_b, "Your parcel was returned today to our depot."),
    notice("05 11:00", ups_b, "Your parcel was delivered."),
    notice("03 09:00", ups_c, "Your parcel was returned to sender."),
    notice("05 09:00", ups_c, "Your parcel was returned to sender."),
  ]
  lists = """
    3 parcels in 6 emails, as of 2027-01-07 08:00

    Stuck (0)

    Delivered (2)
      1Z999AA10123456795  2027-01-05 11:00  ups.example
      1Z999AA10123456784  2027-01-04 10:00  post.example

    Returned (1)
      1Z999AA10123456806  2027-01-03 09:00  ups.example

    On the way (0)

    Doesn't make sense (1)
      email 3  1Z999AA10123456795: no known status  ups.example "Update"
    """
  expect run(mailbox, now: "2027-01-07T08:00") == printed(lists)
}
