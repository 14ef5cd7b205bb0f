// Runs the whole program with a shipments file.
import server/scenarios { CommandResult, run_command, write_file }
import ./helpers { email, notice, printed, refusal, run, update, ups_a, ups_b, ups_c, ups_d, usps }
import ./main

test "each parcel has its orders, and bad rows come before the emails" with scenarios {
  mailbox = [
    update("12 14:00", usps, "Delivered"),
    update("13 07:00", ups_a, "Out for delivery"),
    email("ups", "13 10:00", "New rates apply.", subject: "Our rates"),
  ]
  orders = """
    order,tracking,shipped
    1003,{usps},2027-01-10
    1004,{usps},2027-01-10
    1005,{ups_a},soon
    ,{ups_b},2027-01-10
    """
  lists = """
    2 parcels in 3 emails, as of 2027-01-14 08:00

    Stuck (0)

    Delivered (1)
      9400100000000000000006  2027-01-12 14:00  usps.example  order 1003, 1004

    Returned (0)

    On the way (1)
      1Z999AA10123456784  out for delivery  last moved 2027-01-13 07:00 (1 day)  ups.example  no order

    Doesn't make sense (3)
      row 4    bad shipped         order 1005
      row 5    bad order           no order
      email 3  no tracking number  ups.example "Our rates"
    """
  expect run(mailbox, orders) == printed(lists)
}

test "a file that can't be used is refused, with the reason" with scenarios {
  expect run(
    [update("13 09:00", ups_a, "In transit")],
    "order,tracking,date\n1001,{ups_a},2027-01-12\n",
  ) == refusal("can't read the shipments: \"orders.csv\": there's no column named shipped")
  expect run([], "order,tracking,shipped\n\"1001")
    == refusal("can't read the shipments: \"orders.csv\": a quote isn't closed, on line 2")
}

test "a missing file is refused by its name" with scenarios {
  scenarios.run(main.main, autostart: false, () => {
    expect run_command("- --shipments gone.csv", input: "")
      == refusal("can't read the shipments: \"gone.csv\": no such file or folder")
  })
}

test "an order can't send commands to the terminal" with scenarios {
  orders = "order,tracking,shipped\n\"a\u{1b}[2J\nb\",{ups_a},{each("2027-01-12", "soon")}"
  expect run([update("13 09:00", ups_a, "In transit")], orders).stdout
    .contains("order a\u{fffd}[2J\u{fffd}b")
}

test "an order can't send commands to the terminal from a timeline's heading" with scenarios {
  expect run([], "order,tracking,shipped\na\u{1b}[2J,{ups_a},2027-01-12", "--timelines")
    == printed("{ups_a}: no news (order a\u{fffd}[2J)")
}

test "a shipped parcel with no news is stuck or on the way, after the others in a tie"
    with scenarios {
  mailbox = [
    update("09 00:00", ups_a, "In transit"),
    update("12 14:00", usps, "Delivered"),
    update("13 07:00", ups_b, "Out for delivery"),
  ]
  orders = """
    Customer,Tracking,Order,Shipped
    "Doe, Jane",774912345678,1001,2027-01-09
    Al Roe, 1z999aa10123456784 ,1002,2027-01-08
    Bo Poe,9400100000000000000006,1003,2027-01-10
    Bo Poe,9400100000000000000006,1004,2027-01-10
    Cy Loe,774912345689,1005,2027-01-09T08:01
    Di Moe,,1006,
    Ed Noe,15501234567890,1007,2027-01-15
    """
  lists = """
    5 parcels in 3 emails, as of 2027-01-14 08:00

    Stuck (2)
      1Z999AA10123456784  in transit  last moved 2027-01-09 00:00 (5 days)  ups.example  order 1002
      774912345678        no news     shipped 2027-01-09 00:00 (5 days)     -            order 1001

    Delivered (1)
      9400100000000000000006  2027-01-12 14:00  usps.example  order 1003, 1004

    Returned (0)

    On the way (2)
      774912345689        no news           shipped 2027-01-09 08:01 (4 days)    -            order 1005
      1Z999AA10123456795  out for delivery  last moved 2027-01-13 07:00 (1 day)  ups.example  no order

    Doesn't make sense (0)
    """
  expect run(mailbox, orders) == printed(lists)
}

test "a parcel is shipped, and then stuck, from the moment that its time comes" with scenarios {
  orders = "order,tracking,shipped\n1,11111111,2027-01-14T08:00\n2,22222222,2027-01-09T08:00"
  expect run([], orders).stdout.contains("Stuck (1)\n  22222222")
  expect run([], orders).stdout.contains("On the way (1)\n  11111111")
  expect run([], orders, "--stuck-after 6").stdout.contains("On the way (2)")
}

test "a parcel that has an event has its order, even before it's shipped" with scenarios {
  orders = "order,tracking,shipped\n1001,{ups_a},2027-01-20"
  expect run([update("13 09:00", ups_a, "Label created")], orders).stdout
    .contains("(0 days)  ups.example  order 1001\n")
}

test "a row that fails isn't used" with scenarios {
  mailbox = [
    update("13 09:00", ups_a, "In transit"),
    email("ups", "13 10:00", "New rates apply.", subject: "Our rates"),
  ]
  orders = """
    order,tracking,shipped,closed
    1001,1Z999AA10123456784,2027-01-12,yes
    1002,9.4001E+21,2027-01-12,
    ,774912345678,soon,
    1004,774912345689,,
    1005,,soon,
    1006,15501234567890,2027-01-13,
    """
  lists = """
    2 parcels in 2 emails, as of 2027-01-14 08:00

    Stuck (0)

    Delivered (0)

    Returned (0)

    On the way (2)
      15501234567890      no news     shipped 2027-01-13 00:00 (1 day)      -            order 1006
      1Z999AA10123456784  in transit  last moved 2027-01-13 09:00 (0 days)  ups.example  no order

    Doesn't make sense (5)
      row 2    bad closed          order 1001
      row 3    bad tracking        order 1002
      row 4    bad order           no order
      row 5    bad shipped         order 1004
      email 2  no tracking number  ups.example "Our rates"
    """
  expect run(mailbox, orders) == printed(lists)
}

test "the timelines have their orders, and parcels with no news come last" with scenarios {
  mailbox = [update("05 09:00", usps, "In transit"), update("06 09:00", ups_a, "Delivered")]
  orders = """
    order,tracking,shipped,closed
    1001,774912345678,2027-01-04,
    1002,1Z999AA10123456784,2027-01-04,2027-01-07
    """
  timelines = """
    9400100000000000000006: in transit
      2027-01-05 09:00  in transit  email 1

    1Z999AA10123456784: delivered (order 1002)
      2027-01-06 09:00  delivered  email 2

    774912345678: no news (order 1001)
    """
  expect run(mailbox, orders, "--timelines") == printed(timelines)
  expect run(mailbox, orders, "--parcel 7749-1234-5678")
    == printed("774912345678: no news (order 1001)")
}

test "--order prints exactly that order's parcels, in the file's order" with scenarios {
  mailbox = [
    update("04 09:00", ups_b, "Accepted"),
    update("05 09:00", usps, "In transit"),
    update("05 09:00", ups_a, "In transit"),
    update("06 14:00", ups_b, "Delivered"),
  ]
  orders = """
    order,tracking,shipped,closed
    1001,1Z999AA10123456784,2027-01-04,
    1001,774912345678,2027-01-04,
    10011,9400100000000000000006,2027-01-04,
    1002,1Z999AA10123456795,2027-01-04,2027-01-07
    1001,1Z999AA10123456795,2027-01-04,2027-01-07
    """
  timelines = """
    1Z999AA10123456784: in transit (order 1001)
      2027-01-05 09:00  in transit  email 3

    774912345678: no news (order 1001)

    1Z999AA10123456795: delivered (order 1002, 1001)
      2027-01-04 09:00  accepted   email 1
      2027-01-06 14:00  delivered  email 4
    """
  expect run(mailbox, orders, "--order 1001 {each("", "--timelines")}") == printed(timelines)
}

test "--order is refused if the order has no parcel" with scenarios {
  orders = "order,tracking,shipped\nA1,11111111,2027-01-04\nA2,22222222,2027-01-20\nA3,x,2027-01-04"
  order = each("A", "a1", "A2", "A3")
  expect run([], orders, "--order {order}")
    == refusal("no parcel has been shipped for order {order}")
}

test "--order needs --shipments, and can't go with --parcel" with scenarios {
  (options, reason) = each(
    ("", "--order needs --shipments"),
    ("--shipments orders.csv --parcel 11111111", "--order can't be used with --parcel"),
  )
  scenarios.run(main.main, autostart: false, () => {
    write_file("orders.csv", "order,tracking,shipped\n1,11111111,2020-01-04")
    outcome = run_command("- --order 1 {options}", input: "")
    expect outcome.exit_code == 2 and outcome.stdout == "" and outcome.stderr.contains(reason)
  })
}

test "closed parcels are left off, with the lines from before they were closed" with scenarios {
  mailbox = [
    update("02 09:00", ups_a, "In transit"),
    update("05 09:00", usps, "Delivered"),
    update("06 09:00", usps, "In transit"),
    update("03 09:00", ups_b, "In transit"),
    update("12 09:00", ups_a, "Still in transit"),
    update("12 10:00", usps, "Delivered\nDate: 2027-01-05 09:00"),
    email("ups", "13 09:00", "Tracking number: {ups_a}\nPlease call us."),
  ]
  orders = """
    order,tracking,shipped,closed
    1001,1Z999AA10123456784,2027-01-01,2027-01-10
    1002,9400100000000000000006,2027-01-02,2027-01-10
    1003,774912345678,2027-01-02,2027-01-10
    1004,1Z999AA10123456795,2027-01-02,2027-01-10
    1005,1Z999AA10123456795,2027-01-02,
    1006,774912345689,2027-01-02,2027-01-15
    """
  lists = """
    5 parcels in 7 emails, 3 closed, as of 2027-01-14 08:00

    Stuck (2)
      774912345689        no news     shipped 2027-01-02 00:00 (12 days)     -            order 1006
      1Z999AA10123456795  in transit  last moved 2027-01-03 09:00 (10 days)  ups.example  order 1004, 1005

    Delivered (0)

    Returned (0)

    On the way (0)

    Doesn't make sense (1)
      email 7  1Z999AA10123456784: no known status  ups.example "Update"
    """
  expect run(mailbox, orders) == printed(lists)
}

test "progress that's told from the closing time on reopens a parcel" with scenarios {
  mailbox = [
    update("02 09:00", ups_a, "In transit"),
    update("03 09:00", ups_a, "Label created"),
    update("02 09:00", ups_b, "In transit"),
    update("10 08:00", ups_b, "Delivered"),
    update("02 09:00", ups_c, "In transit"),
    update("10 09:00", ups_c, "Returning to sender"),
    update("12 09:00", ups_a, "Delivered\nDate: 2027-01-08 15:00"),
    update("13 09:00", ups_d, "Delayed"),
  ]
  orders = """
    order,tracking,shipped,closed
    1001,1Z999AA10123456784,2027-01-01,2027-01-10
    1002,1Z999AA10123456795,2027-01-01,2027-01-10T09:00
    1003,1Z999AA10123456806,2027-01-01,2027-01-10T09:00
    1004,1Z999AA10123456817,2027-01-01,2027-01-10
    """
  lists = """
    4 parcels in 8 emails, 1 closed, as of 2027-01-14 08:00

    Stuck (1)
      1Z999AA10123456817  delayed  shipped 2027-01-01 00:00 (13 days)  ups.example  order 1004 (reopened)

    Delivered (1)
      1Z999AA10123456784  2027-01-08 15:00  ups.example  order 1001 (reopened)

    Returned (0)

    On the way (1)
      1Z999AA10123456806  returning  last moved 2027-01-10 09:00 (3 days)  ups.example  order 1003 (reopened)

    Doesn't make sense (1)
      email 2  1Z999AA10123456784: label created at 2027-01-03 09:00 can't follow in transit  ups.example "Update"
    """
  expect run(mailbox, orders) == printed(lists)
}

test "a first delay notice doesn't restart the wait of a parcel that was shipped" with scenarios {
  mailbox = [
    update("13 09:00", ups_a, "Delayed"),
    update("13 09:00", ups_b, "Delayed"),
    update("12 09:00", ups_c, "Delayed"),
    update("13 10:00", ups_c, "In transit"),
    update("13 11:00", ups_d, "Delayed"),
    update("12 10:00", "1Z999AA10123456828", "Delayed"),
  ]
  orders = """
    order,tracking,shipped,closed
    1001,1Z999AA10123456784,2027-01-02,
    1002,1Z999AA10123456795,2027-01-11,
    1003,1Z999AA10123456806,2027-01-02,
    1005,1Z999AA10123456828,2027-01-13,
    """
  lists = """
    5 parcels in 6 emails, as of 2027-01-14 08:00

    Stuck (1)
      1Z999AA10123456784  delayed  shipped 2027-01-02 00:00 (12 days)  ups.example  order 1001

    Delivered (0)

    Returned (0)

    On the way (4)
      1Z999AA10123456795  delayed     shipped 2027-01-11 00:00 (3 days)     ups.example  order 1002
      1Z999AA10123456828  delayed     last moved 2027-01-12 10:00 (1 day)   ups.example  order 1005
      1Z999AA10123456806  in transit  last moved 2027-01-13 10:00 (0 days)  ups.example  order 1003
      1Z999AA10123456817  delayed     last moved 2027-01-13 11:00 (0 days)  ups.example  no order

    Doesn't make sense (0)
    """
  expect run(mailbox, orders) == printed(lists)
}

test "in a tie, a parcel that's only late keeps the mailbox's order, ahead of those with no news"
    with scenarios {
  mailbox = [update("13 09:00", ups_b, "Delayed"), update("02 00:00", ups_c, "In transit")]
  orders = "order,tracking,shipped\n1,{ups_a},2027-01-02\n2,{ups_b},2027-01-02"
  rows = run(mailbox, orders).stdout.lines().filter(line => line.contains("(12 days)"))
  expect rows.map(row => row.trim().cut(' ').0) == [ups_b, ups_c, ups_a]
}

test "a backdated delay notice doesn't turn a reminder into progress" with scenarios {
  stuck = ["02 09:00", "12 09:00"].map(sent => update(sent, ups_a, "Ready for pickup"))
  mailbox = stuck + [update("13 09:00", ups_a, "Delayed\nDate: 2027-01-05 09:00")]
  expect run(each(stuck, mailbox, mailbox.reversed())).stdout
    .contains("Stuck (1)\n  {ups_a}  ready for pickup  last moved 2027-01-02 09:00")
}

test "a state that's repeated after a delay is progress if it's told with the delay, or later"
    with scenarios {
  attempts = ["02 09:00", "12 09:00"].map(sent => update(sent, ups_a, "Out for delivery"))
  history = "Parcel {ups_a}\nJan 5 09:00 Delayed\nJan 12 09:00 Out for delivery"
  delay = each(update("05 09:00", ups_a, "Delayed"), email("ups", "13 09:00", history))
  expect run(attempts + [delay]).stdout
    .contains("On the way (1)\n  {ups_a}  out for delivery  last moved 2027-01-12 09:00")
}

const closed_on_the_10th = "order,tracking,shipped,closed\n1001,{ups_a},2027-01-01,2027-01-10"

test "a backdated delay notice doesn't close a reopened parcel again" with scenarios {
  (sent, start) = each(
    ("13 09:00", "1 parcel in 3 emails, as of 2027-01-14 08:00\n\nStuck (1)"),
    ("09 09:00", "1 parcel in 3 emails, 1 closed"),  // Here the acceptance was never progress.
  )
  mailbox = [
    update("02 09:00", ups_a, "Label created"),
    update("11 09:00", ups_a, "Accepted\nDate: 2027-01-06 09:00"),
    update(sent, ups_a, "Delayed\nDate: 2027-01-04 09:00"),
  ]
  expect run(mailbox, closed_on_the_10th).stdout.starts_with(start)
}

test "an old scan that's told late reopens a parcel, though it isn't the latest" with scenarios {
  mailbox = [
    update("02 09:00", ups_a, "Accepted"),
    update("05 09:00", ups_a, "In transit"),
    update("12 09:00", ups_a, "In transit\nDate: 2027-01-03 09:00"),
  ]
  expect run(mailbox, closed_on_the_10th).stdout
    .contains("(8 days)  ups.example  order 1001 (reopened)")
}

test "an event told again doesn't reopen a parcel, even if the mailbox is newest first"
    with scenarios {
  mailbox =
    ["12 09:00", "05 09:00"].map(sent => update(sent, ups_a, "In transit\nDate: 2027-01-05 09:00"))
  expect run(each(mailbox, mailbox.reversed()), closed_on_the_10th).stdout
    .starts_with("1 parcel in 2 emails, 1 closed, as of")
}

test "closing only hides a line if its email was sent before the closing time" with scenarios {
  (sent, count) = each(("09 23:59", 0), ("10 00:00", 1))
  status = each("Weighed", "Accepted", "Accepted | In transit | Delivered")
  lists = run(
    [update("02 09:00", ups_a, "In transit"), update(sent, ups_a, status)],
    closed_on_the_10th,
  ).stdout
  expect lists.contains("1 closed") and lists.contains("Doesn't make sense ({count})")
}

test "an email with no date, or an update in the future, is listed for a closed parcel"
    with scenarios {
  mail = each("From a@b\nSubject: {ups_a} delivered\n\n", update("20 09:00", ups_a, "Delivered"))
  lists = run([mail], closed_on_the_10th).stdout
  expect lists.contains("1 closed") and lists.contains("Doesn't make sense (1)")
}

test "a daily report's unlabeled numbers are recognized, but not inside a longer one"
    with scenarios {
  report = """
    Order 1001  1Z999AA10123456784  In transit  2027-01-13 08:00
    Order 1002  774912345678  Delivered  2027-01-13 10:00
    Order 1003  7749 1234 5689  Out for delivery  2027-01-13 07:30
    """
  mailbox = [
    email("fedex", "13 18:00", report, subject: "Daily report"),
    email("dpd", "13 19:00", "Ref 915501234567890 was delivered."),
  ]
  orders = """
    order,tracking,shipped
    1001,1Z999AA10123456784,2027-01-11
    1002,7749-1234-5678,2027-01-11
    1003,774912345689,2027-01-11
    1004,15501234567890,2027-01-11
    """
  lists = """
    4 parcels in 2 emails, as of 2027-01-14 08:00

    Stuck (0)

    Delivered (1)
      774912345678  2027-01-13 10:00  fedex.example  order 1002

    Returned (0)

    On the way (3)
      15501234567890      no news           shipped 2027-01-11 00:00 (3 days)    -              order 1004
      774912345689        out for delivery  last moved 2027-01-13 07:30 (1 day)  fedex.example  order 1003
      1Z999AA10123456784  in transit        last moved 2027-01-13 08:00 (1 day)  fedex.example  order 1001

    Doesn't make sense (1)
      email 2  no tracking number  dpd.example "Update"
    """
  expect run(mailbox, orders) == printed(lists)
}

test "closing hides the line for a stray that's the parcel's number" with scenarios {
  report = "Parcel 11111111 In transit\nOrder 2 774912345678-01 Delivered"
  (closed, count) = each(("2027-01-09", 1), ("2027-01-10", 0))
  orders = "order,tracking,shipped,closed\n2,774912345678,2027-01-01,{closed}"
  expect run([email("fedex", "09 09:00", report)], orders).stdout
    .contains("Doesn't make sense ({count})")
}

test "the owner's phrases and the file's numbers work together" with scenarios {
  mailbox = [
    email("dhl", "05 09:00", "Ihre Sendung 774912345678 wurde zugestellt.", subject: "Sendung"),
    notice("05 10:00", ups_a, "Your parcel has left our warehouse."),
    notice("06 12:00", ups_a, "Delivered with care"),
  ]
  phrases =
    "wurde zugestellt,delivered\nleft our warehouse,in transit\ndelivered with care,ignore\n"
  orders = "order,tracking,shipped\n1001,774912345678,2027-01-02\n"
  lists = """
    2 parcels in 3 emails, as of 2027-01-07 08:00

    Stuck (0)

    Delivered (1)
      774912345678  2027-01-05 09:00  dhl.example  order 1001

    Returned (0)

    On the way (1)
      1Z999AA10123456784  in transit  last moved 2027-01-05 10:00 (1 day)  ups.example  no order

    Doesn't make sense (1)
      email 3  1Z999AA10123456784: no known status  ups.example "Update"
    """
  expect run(mailbox, orders, now: "2027-01-07T08:00", phrases: phrases) == printed(lists)
}
