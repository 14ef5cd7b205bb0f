// Runs the whole program on the morning of 7 January 2027, on parcels that stopped in December.
import server/scenarios
import ./helpers { notice, printed, run, stopped, ups_a, ups_b, ups_c, ups_d }

const now = "2027-01-07T08:00"

test "--since leaves a stuck parcel on its list" with scenarios {
  mailbox = stopped([ups_a]) + [
    notice("29 09:00", ups_b, "Status: Delivered", month: "Dec 2026"),
    notice("02 08:00", ups_c, "Status: In transit"),
    notice("02 08:01", ups_d, "Status: In transit"),
    notice("06 12:00", "1Z999AA10123456828", "Status: Out for delivery"),
  ]
  lists = """
    5 parcels in 5 emails, 2 quiet, as of 2027-01-07 08:00

    Stuck (2)
      1Z999AA10123456784  in transit  last moved 2026-12-28 10:00 (9 days)  ups.example
      1Z999AA10123456806  in transit  last moved 2027-01-02 08:00 (5 days)  ups.example

    Delivered (0)

    Returned (0)

    On the way (1)
      1Z999AA10123456828  out for delivery  last moved 2027-01-06 12:00 (0 days)  ups.example

    Doesn't make sense (0)
    """
  expect run(mailbox, options: "--since 2027-01-06T08:00", now: now) == printed(lists)
}

test "--since lists a stuck parcel that's reopened, only late or has no news, unless it's closed"
    with scenarios {
  mailbox = [
    notice("10 09:00", ups_a, "Status: In transit", month: "Dec 2026"),
    notice("11 09:00", ups_b, "Status: In transit", month: "Dec 2026"),
    notice("22 09:00", ups_b, "Status: In transit", month: "Dec 2026"),
    notice("28 09:00", ups_c, "Status: Delayed", month: "Dec 2026"),
  ]
  orders = """
    order,tracking,shipped,closed
    1001,1Z999AA10123456784,2026-12-09,2026-12-20
    1002,1Z999AA10123456795,2026-12-09,2026-12-20
    1003,1Z999AA10123456806,2026-12-23,
    1004,774912345678,2026-12-30,
    1005,774912345679,2027-01-01,
    """
  lists = """
    5 parcels in 4 emails, 1 closed, 1 quiet, as of 2027-01-07 08:00

    Stuck (3)
      1Z999AA10123456795  in transit  last moved 2026-12-22 09:00 (15 days)  ups.example  order 1002 (reopened)
      1Z999AA10123456806  delayed     shipped 2026-12-23 00:00 (15 days)     ups.example  order 1003
      774912345678        no news     shipped 2026-12-30 00:00 (8 days)      -            order 1004

    Delivered (0)

    Returned (0)

    On the way (0)

    Doesn't make sense (0)
    """
  expect run(mailbox, orders, options: "--since 2027-01-06 --stuck-after 7", now: now)
    == printed(lists)
}

const yesterday = "06 12:00"
const delayed = "Your parcel is delayed"

test "an apology for a missed delivery doesn't deliver the parcel" with scenarios {
  mailbox = stopped([ups_a, ups_b, ups_c, ups_d]) + [
    notice(yesterday, ups_a, "Your parcel was supposed to have been delivered yesterday.", delayed),
    notice(yesterday, ups_b, "Your parcel ought to have been delivered on January 5.", delayed),
    notice(yesterday, ups_c, "Your parcel has yet to have been delivered."),
    notice(yesterday, ups_d, "Your parcel was due on January 4. It has been delivered."),
  ]
  lists = """
    4 parcels in 8 emails, as of 2027-01-07 08:00

    Stuck (3)
      1Z999AA10123456784  delayed     last moved 2026-12-28 10:00 (9 days)  ups.example
      1Z999AA10123456795  delayed     last moved 2026-12-28 10:00 (9 days)  ups.example
      1Z999AA10123456806  in transit  last moved 2026-12-28 10:00 (9 days)  ups.example

    Delivered (1)
      1Z999AA10123456817  2027-01-06 12:00  ups.example

    Returned (0)

    On the way (0)

    Doesn't make sense (1)
      email 7  1Z999AA10123456806: no known status  ups.example "Update"
    """
  expect run(mailbox, now: now) == printed(lists)
}

test "a delivery to the sender is a return, and one to a neighbor isn't" with scenarios {
  mailbox = stopped([ups_a, ups_b, ups_c]) + [
    notice(yesterday, ups_a, "We have delivered your parcel back to the sender."),
    notice("06 13:00", ups_b, "Your parcel was delivered today to the sender."),
    notice("06 14:00", ups_c, "We have delivered your parcel to your neighbor."),
  ]
  lists = """
    3 parcels in 6 emails, as of 2027-01-07 08:00

    Stuck (0)

    Delivered (1)
      1Z999AA10123456806  2027-01-06 14:00  ups.example

    Returned (2)
      1Z999AA10123456795  2027-01-06 13:00  ups.example
      1Z999AA10123456784  2027-01-06 12:00  ups.example

    On the way (0)

    Doesn't make sense (0)
    """
  expect run(mailbox, now: now) == printed(lists)
}

test "a delivery to a depot leaves the parcel stuck" with scenarios {
  mailbox = stopped([ups_a, ups_b, ups_c, ups_d]) + [
    notice(yesterday, ups_a, "We have delivered your parcel to our depot."),
    notice(yesterday, ups_b, "Your parcel has been delivered on January 5 to our depot."),
    notice(
      yesterday,
      ups_c,
      "Your parcel was delivered to our depot.",
      "Your parcel has been delivered",
    ),
    notice(yesterday, ups_d, "We delivered it to our depot."),
    notice("07 07:00", ups_d, "Your parcel was delivered."),
  ]
  lists = """
    4 parcels in 9 emails, as of 2027-01-07 08:00

    Stuck (3)
      1Z999AA10123456784  in transit  last moved 2026-12-28 10:00 (9 days)  ups.example
      1Z999AA10123456795  in transit  last moved 2026-12-28 10:00 (9 days)  ups.example
      1Z999AA10123456806  in transit  last moved 2026-12-28 10:00 (9 days)  ups.example

    Delivered (1)
      1Z999AA10123456817  2027-01-07 07:00  ups.example

    Returned (0)

    On the way (0)

    Doesn't make sense (4)
      email 5  1Z999AA10123456784: no known status                   ups.example "Update"
      email 6  1Z999AA10123456795: no known status                   ups.example "Update"
      email 7  1Z999AA10123456806: can't tell which status is meant  ups.example "Your parcel has been delivered"
      email 8  1Z999AA10123456817: no known status                   ups.example "Update"
    """
  expect run(mailbox, now: now) == printed(lists)
}

test "a delay notice's small print doesn't move the parcel" with scenarios {
  offer = "Sorry for the wait. You can ask for Return to Sender in your account."
  mailbox = stopped([ups_a, ups_b, ups_c, ups_d]) + [
    notice(
      yesterday,
      ups_a,
      "Sorry for the wait. Undeliverable items are held for 14 days.",
      delayed,
    ),
    notice(
      yesterday,
      ups_b,
      "We are working to have it out for delivery as quickly as possible.",
      delayed,
    ),
    notice(yesterday, ups_c, offer, delayed),
    notice(yesterday, ups_d, offer, delayed),
    notice("07 07:00", ups_d, "Your parcel was delivered."),
  ]
  lists = """
    4 parcels in 9 emails, as of 2027-01-07 08:00

    Stuck (3)
      1Z999AA10123456784  delayed  last moved 2026-12-28 10:00 (9 days)  ups.example
      1Z999AA10123456795  delayed  last moved 2026-12-28 10:00 (9 days)  ups.example
      1Z999AA10123456806  delayed  last moved 2026-12-28 10:00 (9 days)  ups.example

    Delivered (1)
      1Z999AA10123456817  2027-01-07 07:00  ups.example

    Returned (0)

    On the way (0)

    Doesn't make sense (0)
    """
  expect run(mailbox, now: now) == printed(lists)
}

test "in a delay notice, another state needs a time of its own" with scenarios {
  mailbox = stopped([ups_a, ups_b, ups_c]) + [
    notice(yesterday, ups_a, "Your parcel departed Leeds on January 5 at 18:00.", delayed),
    notice(yesterday, ups_b, "Your parcel is being returned to the sender.", delayed),
    notice(yesterday, ups_c, "Your parcel is being returned to the sender."),
  ]
  timelines = """
    1Z999AA10123456784: delayed
      2026-12-28 10:00  in transit  email 1
      2027-01-05 18:00  in transit  email 4
      2027-01-06 12:00  delayed     email 4

    1Z999AA10123456795: delayed
      2026-12-28 10:00  in transit  email 2
      2027-01-06 12:00  delayed     email 5

    1Z999AA10123456806: returning
      2026-12-28 10:00  in transit  email 3
      2027-01-06 12:00  returning   email 6
    """
  expect run(mailbox, options: "--timelines", now: now) == printed(timelines)
}

test "an old scan isn't taken for a new one" with scenarios {
  mailbox = stopped([ups_a, ups_b, ups_c]) + [
    notice(yesterday, ups_a, "Status: In transit\nLast scan: Leeds, 2026-12-28 10:00"),
    notice(
      yesterday,
      ups_b,
      "Your parcel is in transit. It was last scanned on December 28 at 10:00.",
    ),
    notice(yesterday, ups_c, "Status: In transit\nLast scan: York, 2027-01-05 18:00"),
  ]
  lists = """
    3 parcels in 6 emails, as of 2027-01-07 08:00

    Stuck (2)
      1Z999AA10123456784  in transit  last moved 2026-12-28 10:00 (9 days)  ups.example
      1Z999AA10123456795  in transit  last moved 2026-12-28 10:00 (9 days)  ups.example

    Delivered (0)

    Returned (0)

    On the way (1)
      1Z999AA10123456806  in transit  last moved 2027-01-05 18:00 (1 day)  ups.example

    Doesn't make sense (0)
    """
  expect run(mailbox, now: now) == printed(lists)

  number = each(ups_a, ups_b)
  timeline = "{number}: in transit\n  2026-12-28 10:00  in transit  email {if number == ups_a { 1 } else { 2 }}"
  expect run(mailbox, options: "--parcel {number}", now: now) == printed(timeline)
}

test "a last scan dates an 'in transit', except in a delay notice" with scenarios {
  mailbox = stopped([ups_a, ups_b, ups_c]) + [
    notice(yesterday, ups_a, "Status: In transit\nLast scan: York, January 5", delayed),
    notice(yesterday, ups_b, "Status: In transit\nLast scan: York, January 5"),
    notice(yesterday, ups_c, "Date: Jan 6 09:00\nStatus: In transit\nLast scan: 2027-01-01 10:00"),
  ]
  lists = """
    3 parcels in 6 emails, as of 2027-01-07 08:00

    Stuck (2)
      1Z999AA10123456784  delayed     last moved 2026-12-28 10:00 (9 days)  ups.example
      1Z999AA10123456806  in transit  last moved 2027-01-01 10:00 (5 days)  ups.example

    Delivered (0)

    Returned (0)

    On the way (1)
      1Z999AA10123456795  in transit  last moved 2027-01-05 23:59 (1 day)  ups.example

    Doesn't make sense (0)
    """
  expect run(mailbox, now: now) == printed(lists)
}
