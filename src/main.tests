// These tests run the real main on a simulated machine.
import codec
import extra/mime
import server/scenarios { CommandResult, run_command, start_command, write_file }
import ./helpers { email, notice, printed, refusal, stopped, ups_a, ups_b, ups_c }

const morning: [u8] = embed "../examples/morning.mbox"
const orders: [u8] = embed "../examples/orders.csv"

fn with_tool(scene: fn()) {
  scenarios.run(
    main,
    autostart: false,
    files: [("morning", morning), ("empty", ""), ("note", "Hi\n")],
    scene,
  )
}

const morning_lists = """
  3 parcels in 7 emails, as of 2027-01-07 08:00

  Stuck (1)
    1Z999AA10123456784  in transit  last moved 2026-12-28 18:00 (9 days)  ups.example

  Delivered (1)
    9400100000000000000006  2027-01-05 14:15  usps.example

  Returned (0)

  On the way (1)
    774912345678  out for delivery  last moved 2027-01-06 07:45 (1 day)  fedex.example

  Doesn't make sense (2)
    email 5  9400100000000000000006: in transit at 2027-01-06 03:00 can't follow delivered  usps.example "USPS Tracking 9400100000000000000006"
    email 7  no tracking number                                                             fedex.example "Our rates for 2027"

  """

test "the morning's lists, from a file or from standard input" with scenarios {
  with_tool(() => {
    expect run_command("morning --now 2027-01-07T08:00") == CommandResult { stdout: morning_lists }
    expect run_command("- --now 2027-01-07T08:00", input: morning).stdout == morning_lists
  })
}

test "the morning's lists with the sample orders" with scenarios {
  with_tool(() => {
    write_file("orders", orders)
    lists = run_command("morning --now 2027-01-07T08:00 --shipments orders").stdout
    expect lists.starts_with("4 parcels in 7 emails, 1 closed, as of 2027-01-07 08:00\n")
    expect lists.contains("Stuck (1)\n  15501234567890  no news  shipped 2026-12-30 00:00 (8 days)")
  })
}

// This is README.md's example.
test "the morning's lists with the sample orders and --since" with scenarios {
  lists = """
    4 parcels in 7 emails, 1 closed, 1 quiet, as of 2027-01-07 08:00

    Stuck (1)
      15501234567890  no news  shipped 2026-12-30 00:00 (8 days)  -  order 1003

    Delivered (0)

    Returned (0)

    On the way (1)
      774912345678  out for delivery  last moved 2027-01-06 07:45 (1 day)  fedex.example  no order

    Doesn't make sense (3)
      row 5    bad tracking                                                                   order 1004
      email 5  9400100000000000000006: in transit at 2027-01-06 03:00 can't follow delivered  usps.example "USPS Tracking 9400100000000000000006"
      email 7  no tracking number                                                             fedex.example "Our rates for 2027"
    """
  with_tool(() => {
    write_file("orders", orders)
    expect run_command("morning --now 2027-01-07T08:00 --shipments orders --since 2027-01-06T07:00")
      == printed(lists)
  })
}

test "the file's times are in the local zone" with scenarios {
  with_tool(() => {
    write_file(
      "orders",
      "order,tracking,shipped\n1,11111111,2027-01-05\n2,22222222,2027-01-05T12:00Z",
    )
    lists = run_command("TZ=EST5 empty --now 2027-01-07 --shipments orders").stdout
    expect lists.contains("shipped 2027-01-05 00:00") and lists.contains("shipped 2027-01-05 07:00")
  })
}

test "the owner chooses when a parcel is stuck" with scenarios {
  with_tool(() => {
    expect run_command("morning --now 2027-01-07T08:00 --stuck-after 1").stdout
      .contains("Stuck (2)")
    expect run_command("morning --now 2027-01-07T08:00 --stuck-after 10").stdout
      .contains("Stuck (0)")
    expect run_command("morning --stuck-after {Int.max_value()}").stdout.contains("Stuck (0)")
    expect run_command("morning --stuck-after 0").exit_code == 2
  })
}

test "times are shown in the local zone" with scenarios {
  with_tool(() => {
    lists = run_command("TZ=EST5 morning --now 2027-01-07T08:00Z").stdout
    expect lists.contains("as of 2027-01-07 03:00") and lists.contains("06  2027-01-05 09:15")
  })
}

test "--since is in the local zone" with scenarios {
  mailbox = "From a@b Mon Jan  4 09:30:00 2027\nSubject: Parcel 11111111 delivered\n\n"
  (since, counts) = each(("04:30", "1 email, as of"), ("04:31", "1 email, 1 quiet, as of"))
  with_tool(() => {
    expect run_command(
      "TZ=EST5 - --now 2027-01-07 --since 2027-01-04T{since}",
      input: mailbox,
    ).stdout.contains(counts)
  })
}

test "an email can't send commands to the terminal" with scenarios {
  mailbox = "From a@b Mon Jan  4 09:30:05 2027\nSubject: =?utf-8?q?a=1B[2Jb?=\n\n"
  with_tool(() => {
    expect run_command("-", input: mailbox).stdout.contains("\"a\u{fffd}[2Jb\"")
  })
}

test "an empty mailbox is fine, and bad input is refused" with scenarios {
  with_tool(() => {
    expect run_command("empty").stdout.starts_with("0 parcels in 0 emails")
    expect run_command("x") == refusal("can't read the mailbox: \"x\": no such file or folder")
    expect run_command("note") == refusal("can't read the mailbox: {mbox.FormatError {}}")
    expect run_command("morning --now soon")
      == refusal("--now needs a time such as 2027-01-07T08:00")
  })
}

test "each email that can't be used is listed with its reason" with scenarios {
  dated = "From a@b Mon Jan  4 09:30:05 2027\nSubject: Parcel 11111111\n"
  mailbox = "{dated}\nAccepted | In transit | Delivered\n\n"
    + "From a@b\nSubject: Parcel 22222222 delivered\n\n"
    + "{dated}Content-Type: multipart/mixed; boundary=b\n\n--b\n\nIn transit\n"
  damage = mime.RecoverableError.missing_final_boundary
  with_tool(() => {
    lines = run_command("- --now 2027-01-07", input: mailbox).stdout.lines()
    expect lines.last_items(4).map(line => line.words().list().join(" ")) == [
      "Doesn't make sense (3)",
      `email 1 11111111: can't tell which status is meant "Parcel 11111111"`,
      `email 2 no date "Parcel 22222222 delivered"`,
      "email 3 may have been read only in part: {damage} \"Parcel 11111111\"",
    ]
  })
}

test "only the first message can be the mail program's own data" with scenarios {
  start = "From a@b Mon Jan  4 09:30:05 2027\nX-IMAP: 1 2\nSubject:"
  mailbox = "{start} Folder data\n\n{start} Parcel 11111111 delivered\n\n{start} Hello\n\n"
  with_tool(() => {
    lists = run_command("- --now 2027-01-07", input: mailbox).stdout
    expect lists.starts_with("1 parcel in 2 emails")
    expect lists.ends_with("(1)\n  email 2  no tracking number  \"Hello\"\n")
  })
}

test "a reader that goes away ends the tool with 141" with scenarios {
  with_tool(() => {
    process = start_command("morning")
    process.close_output()
    expect process.wait_for_exit(1m) == 141
  })
}

test "--parcel prints one parcel's timeline" with scenarios {
  timeline = """
    9400100000000000000006: delivered
      2027-01-04 09:30  accepted          email 2
      2027-01-05 08:10  out for delivery  email 4
      2027-01-05 14:15  delivered         email 3
      2027-01-06 03:00  in transit        email 5  flagged: can't follow delivered

    """
  with_tool(() => {
    expect run_command("morning --now 2027-01-07 --parcel '9400 1000 0000 0000 0000 06'")
      == CommandResult { stdout: timeline }
    expect run_command("morning --now 2027-01-07 --timelines").stdout.contains("\n\n{timeline}\n")
    expect run_command("morning --parcel x1") == refusal("the mailbox has no update for X1")
  })
}

test "the owner's phrases add to the built-in ones, and override them" with scenarios {
  mailbox =
    "From a@b Mon Jan  4 09:30:05 2027\nSubject: Paket RR123456785DE ZUGESTELLT, delayed\n\n"
  command = "- --phrases own --now 2027-01-07"
  with_tool(() => {
    write_file("own", "Zugestellt,delivered\ndelayed,ignore\n")
    expect run_command(command, input: mailbox).stdout.contains("Delivered (1)")
    write_file("own", "Zugestellt\n")
    expect run_command(command, input: mailbox)
      == refusal("can't read the phrases: line 1: expected a phrase, a comma and a state")
  })
}

// The first line is left alone, since without it the file is refused as not a mailbox.
test "a damaged mailbox still gives a report" (position: u16, new_byte: u8?) with scenarios {
  var input = copy morning
  start = morning.find_or_end('\n') + 1
  index = start + Int(position) % (morning.size - start)
  if new_byte is some(byte) { input[index] = byte } else { input.truncate(index) }
  with_tool(() => { expect run_command("-", input: input).exit_code == 0 })
}

test "a damaged shipments file gives a report, or is refused" (position: u8, new_byte: u8?)
    with scenarios {
  var file = copy orders
  index = Int(position) % orders.size
  if new_byte is some(byte) { file[index] = byte } else { file.truncate(index) }
  with_tool(() => {
    write_file("orders", file)
    outcome = run_command("morning --now 2027-01-07 --shipments orders")
    expect outcome.exit_code
      == if outcome.stderr.starts_with("parcels: can't read the shipments") { 2 } else { 0 }
  })
}

fn with_two_versions(subject: Str, plain: Str, html: Str) -> Text {
  "From a@ups.example Wed Jan 06 12:00:00 2027\nFrom: a@ups.example\nSubject: {subject}\n"
    + "Date: Wed, 06 Jan 2027 12:00:00 +0000\nMIME-Version: 1.0\n"
    + "Content-Type: multipart/alternative; boundary=\"b\"\n\n"
    + "--b\nContent-Type: text/plain\n\n{plain}\n"
    + "--b\nContent-Type: text/html\nContent-Transfer-Encoding: base64\n\n{codec.base64(html)}\n--b--\n\n"
}

test "when the HTML is read, the plain version's denial or last scan still counts" with scenarios {
  history = "<p>Tracking number: {ups_a}</p><div style=\"display:none\">Delivered</div><table>"
    + "<tr><td>2027-01-05 07:30</td><td>In transit</td></tr>"
    + "<tr><td>2027-01-04 16:00</td><td>Picked up</td></tr></table>"
  mailbox = [
    with_two_versions("Update", "Open this email in a browser.", history),
    with_two_versions(
      "Delivered",
      "It has not been delivered.",
      "<p>Tracking number: {ups_b}</p><p>Delivered</p>",
    ),
    with_two_versions(
      "Update",
      "Last scan: Leeds, 2026-12-30 10:00",
      "<p>Tracking number: {ups_c}</p><p>Status: In transit</p>",
    ),
  ]
  lists = """
    2 parcels in 3 emails, as of 2027-01-07 08:00

    Stuck (1)
      1Z999AA10123456806  in transit  last moved 2026-12-30 10:00 (7 days)  ups.example

    Delivered (0)

    Returned (0)

    On the way (1)
      1Z999AA10123456784  in transit  last moved 2027-01-05 07:30 (2 days)  ups.example

    Doesn't make sense (1)
      email 2  1Z999AA10123456795: can't tell which status is meant  ups.example "Delivered"
    """
  expect helpers.run(mailbox, now: "2027-01-07T08:00") == printed(lists)
}

test "an event is in the zone that's written with it, or else in its email's" with scenarios {
  mailbox = [
    notice("05 20:00", ups_a, "Your parcel was delivered at 2:15 pm on January 5.")
      .replace("+0000", "-0500"),
    notice("05 09:00", ups_a, "Your parcel is out for delivery.").replace("+0000", "+0100"),
    notice("06 12:00", ups_a, "Your parcel departed on Monday at 9:15 am EST."),
  ]
  timelines = """
    1Z999AA10123456784: delivered
      2027-01-04 14:15  in transit        email 3
      2027-01-05 08:00  out for delivery  email 2
      2027-01-05 19:15  delivered         email 1
    """
  expect helpers.run(mailbox, options: "--timelines", now: "2027-01-07T08:00") == printed(timelines)
}

test "a delivery that's in the future, undated or a stray's leaves a parcel stuck" with scenarios {
  report = "Order 1 {ups_a} delivered today to our depot\nOrder 2 774912345678 Delivered"
  mailbox = stopped([ups_a]) + [
    notice("09 10:00", ups_a, "Your parcel was delivered."),
    "From a@ups.example\nFrom: a@ups.example\nSubject: Update\n\n"
      + "Tracking number: {ups_a}\nYour parcel was delivered.\n\n",
    email("ups", "06 12:00", report, subject: "Daily report"),
  ]
  lists = """
    1 parcel in 4 emails, as of 2027-01-07 08:00

    Stuck (1)
      1Z999AA10123456784  in transit  last moved 2026-12-28 10:00 (9 days)  ups.example

    Delivered (0)

    Returned (0)

    On the way (0)

    Doesn't make sense (4)
      email 2  1Z999AA10123456784: delivered at 2027-01-09 10:00 is in the future  ups.example "Update"
      email 3  no date                                                             ups.example "Update"
      email 4  1Z999AA10123456784: no known status                                 ups.example "Daily report"
      email 4  774912345678: may be a tracking number                              ups.example "Daily report"
    """
  expect helpers.run(mailbox, now: "2027-01-07T08:00") == printed(lists)
}
