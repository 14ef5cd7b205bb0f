// Runs the whole program with --since.
import server/scenarios
import ./helpers { email, printed, refusal, run, update, ups_a, ups_b, ups_c, ups_d }

const since_yesterday = "--since 2027-01-13T08:00"

test "quiet parcels are counted, and left off the lists" with scenarios {
  mailbox = [
    update("04 09:00", ups_a, "Delivered"),
    update("06 09:00", ups_b, "Returned to sender"),
    update("12 09:00", ups_c, "In transit"),
    update("11 09:00", ups_d, "In transit"),
    update("13 15:00", ups_d, "Delivered"),
    update("14 07:00", "1Z999AA10123456828", "Out for delivery"),
  ]
  lists = """
    5 parcels in 6 emails, 3 quiet, as of 2027-01-14 08:00

    Stuck (0)

    Delivered (1)
      1Z999AA10123456817  2027-01-13 15:00  ups.example

    Returned (0)

    On the way (1)
      1Z999AA10123456828  out for delivery  last moved 2027-01-14 07:00 (0 days)  ups.example

    Doesn't make sense (0)
    """
  expect run(mailbox, options: since_yesterday) == printed(lists)
  expect run(mailbox, options: "--since 2027-01-04T09:00") == run(mailbox)
}

test "an event is new by when it was first told, and not by its own time" with scenarios {
  mailbox = [
    update("13 07:59", ups_a, "Delivered"),
    update("13 08:00", ups_b, "Delivered"),
    update("13 20:00", ups_c, "Delivered\nDate: 2027-01-09 15:00"),
    update("13 21:00", ups_d, "Delivered\nDate: 2027-01-10 11:00"),
    update("10 12:00", ups_d, "Delivered\nDate: 2027-01-10 11:00"),
  ]
  lists = """
    4 parcels in 5 emails, 2 quiet, as of 2027-01-14 08:00

    Stuck (0)

    Delivered (2)
      1Z999AA10123456795  2027-01-13 08:00  ups.example
      1Z999AA10123456806  2027-01-09 15:00  ups.example

    Returned (0)

    On the way (0)

    Doesn't make sense (0)
    """
  expect run(each(mailbox, mailbox.reversed()), options: since_yesterday) == printed(lists)
}

test "a delay or a flagged event is news, and old oddities are still listed" with scenarios {
  mailbox = [
    update("11 09:00", ups_a, "In transit"),
    update("13 10:00", ups_a, "Delayed"),
    update("05 09:00", ups_b, "Delivered"),
    update("13 11:00", ups_b, "In transit"),
    update("05 09:00", ups_c, "Delivered"),
    update("06 09:00", ups_c, "In transit"),
    email("ups", "07 09:00", "Our prices change in February.", subject: "Our rates"),
  ]
  lists = """
    3 parcels in 7 emails, 1 quiet, as of 2027-01-14 08:00

    Stuck (0)

    Delivered (1)
      1Z999AA10123456795  2027-01-05 09:00  ups.example

    Returned (0)

    On the way (1)
      1Z999AA10123456784  delayed  last moved 2027-01-11 09:00 (2 days)  ups.example

    Doesn't make sense (3)
      email 4  1Z999AA10123456795: in transit at 2027-01-13 11:00 can't follow delivered  ups.example "Update"
      email 6  1Z999AA10123456806: in transit at 2027-01-06 09:00 can't follow delivered  ups.example "Update"
      email 7  no tracking number                                                         ups.example "Our rates"
    """
  expect run(mailbox, options: since_yesterday) == printed(lists)
}

test "a closed parcel isn't quiet, but one that's reopened or has no news can be" with scenarios {
  mailbox = [
    update("05 09:00", ups_a, "Delivered"),
    update("02 09:00", ups_b, "In transit"),
    update("11 09:00", ups_b, "Delivered"),
    update("02 09:00", ups_c, "In transit"),
    update("13 12:00", ups_c, "Delivered"),
  ]
  orders = """
    order,tracking,shipped,closed
    1001,1Z999AA10123456784,2027-01-01,2027-01-10
    1002,1Z999AA10123456795,2027-01-01,2027-01-10
    1003,1Z999AA10123456806,2027-01-01,2027-01-10
    1004,774912345678,2027-01-12,
    1005,774912345679,2027-01-13,
    """
  lists = """
    5 parcels in 5 emails, 1 closed, 2 quiet, as of 2027-01-14 08:00

    Stuck (0)

    Delivered (1)
      1Z999AA10123456806  2027-01-13 12:00  ups.example  order 1003 (reopened)

    Returned (0)

    On the way (1)
      774912345679  no news  shipped 2027-01-13 00:00 (1 day)  -  order 1005

    Doesn't make sense (0)
    """
  expect run(mailbox, orders, "--since 2027-01-13") == printed(lists)
}

test "an email that gives no event is listed, and leaves its parcel quiet" with scenarios {
  latest = each(
    update("13 09:00", ups_a, "Weighed"),
    update("20 09:00", ups_a, "Delivered"),
    "From a@b\nSubject: {ups_a} delivered\n\n",
  )
  lists = run([update("12 09:00", ups_a, "In transit"), latest], options: since_yesterday).stdout
  expect lists.contains("1 quiet") and lists.contains("Doesn't make sense (1)")
}

test "--since leaves the timelines unchanged" with scenarios {
  mailbox = [
    update("04 09:00", ups_a, "Delivered"),
    update("06 09:00", ups_b, "Returned to sender"),
    update("11 09:00", ups_d, "In transit"),
    update("13 15:00", ups_d, "Delivered"),
  ]
  timelines = """
    1Z999AA10123456784: delivered
      2027-01-04 09:00  delivered  email 1

    1Z999AA10123456795: returned
      2027-01-06 09:00  returned  email 2

    1Z999AA10123456817: delivered
      2027-01-11 09:00  in transit  email 3
      2027-01-13 15:00  delivered   email 4
    """
  expect run(mailbox, options: "{since_yesterday} --timelines") == printed(timelines)

  orders = "order,tracking,shipped\n1001,{ups_a},2027-01-01"
  expect run(mailbox, orders, "{since_yesterday} {each("--parcel {ups_a}", "--order 1001")}")
    == printed("{ups_a}: delivered (order 1001)\n  2027-01-04 09:00  delivered  email 1")
}

test "the time for --since has to be readable, and no later than now" with scenarios {
  mailbox = [update("04 09:00", ups_a, "Delivered")]
  view = each("", "--timelines")
  expect run(mailbox, options: "--since 2027-01-14T08:00 {view}").exit_code == 0
  expect run(mailbox, options: "--since 2027-01-14T08:01 {view}")
    == refusal("--since can't be after the current time")
  expect run(mailbox, options: "--since yesterday {view}")
    == refusal("--since needs a time such as 2027-01-07T08:00")
}
