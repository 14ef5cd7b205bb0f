// Compares the whole program with a plain model of the spec, on generated mailboxes.
import codec
import server/scenarios { CommandResult, run_command, write_file }
import ./main

// Stages only go up. The model has its own list of states, so that it shares nothing with the code.
table Status       | label: Str         | phrase: Str               | stage: Int {
  label_created    | "label created"    | "Label created"           | 0
  accepted         | "accepted"         | "Picked up"               | 1
  in_transit       | "in transit"       | "Departed"                | 2
  delayed          | "delayed"          | "Held at customs"         | 2
  out_for_delivery | "out for delivery" | "On vehicle for delivery" | 2
  delivery_failed  | "delivery failed"  | "Could not be delivered"  | 2
  ready_for_pickup | "ready for pickup" | "Ready to collect"        | 2
  delivered        | "delivered"        | "Delivered"               | 3
  returning        | "returning"        | "Being returned"          | 4
  returned         | "returned"         | "Returned to sender"      | 5
}

table Parcel | number: Str {
  ups        | "1Z999AA10123456784"
  fedex      | "774912345678"
  postal     | "RR123456785GB"
}

// Everything happens in these hours of 5 January, so that ties and repeats are common.
type Hour = Int where 10 <= it <= 13
type Style = header_date | sentence | html | advertising | postal | progress_bar

data Report { parcel: Parcel, status: Status, hour: Hour }

// Where a history has each time, and how a digest shows each report.
type Layout = time_first | time_last | time_above | time_below
type Entry = sentence | table_row | block

type Scans = List<(Status, Hour)> where 1 <= it.size <= 5
type Reports = List<Report> where 1 <= it.size <= 5

// With `says_delivered`, a return is worded as a delivery to the sender.
type Mail =
  | single(Report, Style)
  | history(Parcel, Scans, Layout, says_delivered: Bool)
  | digest(Reports, Entry, says_delivered: Bool)
  | with_stray(Reports, stray: Status, place: u8)  // One more row has a number with no label.
  | under_headings([Status; 3], Hour)  // It has a status for each parcel.
  | under_bare_headings([Status; 3])  // They have no colons.
  | complaint(Parcel)  // It denies the delivery that its subject reports.
  | newsletter
  | unknown_status(Parcel)

// Returns what the email means, a parcel at a time.
fn Mail.reports(self) -> List<Report> {
  match self {
    :single(report, _) => [report]
    :history(parcel, scans, _, says_delivered) =>
      meant(scans.map(((status, hour)) => Report { parcel, status, hour }), says_delivered)
    :digest(reports, _, says_delivered) => meant(reports, says_delivered)
    :with_stray(reports, _, _) => meant(reports, says_delivered: false)
    :under_headings(statuses, hour) => Status.all.flat_map(status => {
      parcels_with(status, statuses).map(parcel => Report { parcel, status, hour })
    })
    :under_bare_headings(_) | :complaint(_) | :newsletter | :unknown_status(_) => []
  }
}

fn parcels_with(status: Status, statuses: [Status; 3]) -> List<Parcel> {
  Parcel.all.filter(parcel => statuses[Int(parcel)] == status)
}

// A delivery to the sender makes a return of that parcel's other deliveries, unless one came first.
fn meant(reports: [Report], says_delivered: Bool) -> List<Report> {
  Set.of(reports.map(report => report.parcel)).keys().flat_map(parcel => {
    own = reports.filter(report => report.parcel == parcel)
    returns = own.filter(report => report.status == :returned)
    came_back = says_delivered and not returns.is_empty() and not own.any(report => {
      report.status == :delivered and returns.all(back => report.hour < back.hour)
    })

    own
      .map(report => if came_back and report.status == :delivered {
        Report { ..report, status: :returned }
      } else {
        report
      })
      .sorted_by(report => (report.hour, Int(report.status)))
  })
}

fn Mail.subject(self) -> Text {
  match self {
    :single(report, :header_date) => report.status.phrase
    :single(report, :advertising | :progress_bar) =>
      "Parcel {report.parcel.number}: {report.status.phrase}"
    :complaint(parcel) => "Re: Delivered: parcel {parcel.number}"
    else => "News"
  }
}

const late = "Date: 6 Jan 2027 09:00 +0000"

// Returns the Date header and all that follows it.
fn Report.written(self, style: Style) -> Text {
  (number, phrase) = (@parcel.number, @status.phrase)
  match style {
    :header_date =>
      "Date: 5 Jan 2027 {@hour + 2}:00 +0200\n\nWaybill {number}\n\nLast updated: March 3, 2026"
    :sentence => "{late}\n\nParcel {number}: {phrase} at {@hour - 5}:00 EST on January 5, 2027."
    :advertising => {
      footer =
        "Have your packages delivered to a locker. Over 20 million parcels delivered every day."
      "Date: 5 Jan 2027 {@hour}:00 +0000\n\n{footer}"
    }
    :progress_bar =>
      "Date: 5 Jan 2027 {@hour}:00 +0000\n\nAccepted | In transit | Out for delivery | Delivered"
    :postal => {
      wording = match @status {
        :delivered => "Picked up at the post office"
        :delayed => "Still in transit"
        :returned => "Delivered, To Original Sender"
        else => phrase
      }

      promise = "We aim to have your parcel delivered today."
      "{late}\n\nParcel {number}: {wording} at 12 August Drive on January 5, 2027 at {@hour}:00.\n{promise}"
    }
    :html => {
      page =
        "<p>Tracking ID <b>{number}</b><table><tr><td>2027-01-05 {@hour}:00<td>{phrase}</table>"
      "{late}\nContent-Type: text/html\nContent-Transfer-Encoding: base64\n\n{codec.base64(page)}"
    }
  }
}

fn Status.wording(self, says_delivered: Bool) -> Str {
  if says_delivered and self == :returned { "Delivered to the original sender" } else { @phrase }
}

fn Layout.row(self, phrase: Str, hour: Hour) -> Text {
  match self {
    :time_first => "Jan 5 {hour}:00 {phrase}"
    :time_last => "{phrase} | Leeds | Jan 5 {hour}:00"
    :time_above => "Jan 5 {hour}:00\n{phrase}"
    :time_below => "{phrase}\nJan 5 {hour}:00"
  }
}

fn Entry.written(self, report: Report, says_delivered: Bool) -> Text {
  (number, phrase) = (report.parcel.number, report.status.wording(says_delivered))
  match self {
    :sentence => "Parcel {number}: {phrase} on January 5 at {report.hour}:00."
    :table_row => "{number} | 2027-01-05 {report.hour}:00 | {phrase}"
    :block => "Tracking number: {number}\nStatus: {phrase}\nDate: Jan 5 {report.hour}:00"
  }
}

fn grouped(statuses: [Status; 3], after_heading: Str) -> Text {
  groups = Status.all.filter(status => statuses.has(status)).map(status => {
    rows = parcels_with(status, statuses).map(parcel => "Parcel {parcel.number}\n")
    "{status.phrase}{after_heading}\n{rows.join("")}"
  })

  groups.join("\n")
}

// Each email has a sender of its own, so that the report can't show the wrong one unnoticed.
fn sender(email: Int) -> Text { "carrier{email}.example" }

fn Mail.written(self, email: Int) -> Text {
  rest = match self {
    :single(report, style) => report.written(style)
    :history(parcel, scans, layout, says_delivered) => {
      rows = scans.map(((status, hour)) => layout.row(status.wording(says_delivered), hour))
      "{late}\n\nParcel {parcel.number}\n{rows.join("\n")}"
    }
    :digest(reports, entry, says_delivered) =>
      "{late}\n\n{reports.map(report => entry.written(report, says_delivered)).join("\n")}"
    :with_stray(reports, stray, place) => {
      var rows = reports.map(report => Entry.table_row.written(report, says_delivered: false))
      rows.insert(
        Int(place) % (rows.size + 1),
        "Order 7 | 5550001234 | Jan 5 12:00 | {stray.phrase}",
      )
      "{late}\n\n{rows.join("\n")}"
    }
    :under_headings(statuses, hour) =>
      "Date: 5 Jan 2027 {hour}:00 +0000\n\n{grouped(statuses, ":")}"
    :under_bare_headings(statuses) => "{late}\n\n{grouped(statuses, "")}"
    :complaint(_) => "{late}\n\nMy parcel has not been delivered."
    :newsletter => "{late}\n\nOur rates have changed."
    :unknown_status(parcel) => "{late}\n\nParcel {parcel.number} was weighed."
  }

  "From a@b Wed Jan  6 09:00:00 2027\nFrom: a@{sender(email)}\nSubject: {@subject()}\n{rest}\n\n"
}

// Times are counted in hours from the start of 5 January.
fn shown(hour: Int) -> Text {
  "2027-01-{(5 + hour / 24).zero_pad(2)} {(hour % 24).zero_pad(2)}:00"
}

fn counted(count: Int, noun: Str) -> Text { "{count} {noun}{if count == 1 { "" } else { "s" }}" }

data Row { status: Status, hour: Int, email: Int, flagged_in: Status?, is_progress: Bool }

data Track {
  parcel: Parcel,
  rows: List<Row>,
  status: Status,
  moved: Int,
  carrier: Text,
  verb: Text = "last moved",
}

// Leaving out the delays that were only told afterwards, the row repeats the status before it.
fn was_reminder(parcel: Parcel, latest: Row, earlier: [Row], mailbox: [Mail]) -> Bool {
  told = times_told(parcel, latest, mailbox).max() else panic("an email told of it")
  known = earlier.filter(row => {
    row.flagged_in is none
      and (row.status != :delayed or times_told(parcel, row, mailbox).any(sent => sent <= told))
  })

  latest.status != :in_transit and known.last()?.status == latest.status
}

fn track_of(parcel: Parcel, mailbox: [Mail], now: Int) -> Track {
  var rows = List<Row>(), current: Status? = none, moved = 0, carrier = ""
  for hour in 10..=min(13, now) {
    for index, mail in mailbox {
      for status in Status.all {
        if not mail.reports().has(Report { parcel, status, hour }) { continue }
        if rows.any(row => row.hour == hour and row.status == status) { continue }
        is_flagged = current is some(before)
          and (status.stage < before.stage or (before == :delivered and status != :delivered))
        is_progress = not is_flagged
          and (current is none
            or status == :in_transit
            or (status != :delayed and current != status))
        latest = Row {
          status,
          hour,
          email: index + 1,
          flagged_in: if is_flagged { current } else { none },
          is_progress,
        }

        if is_progress and not was_reminder(parcel, latest, rows, mailbox) { moved = hour }
        rows.push(latest)
        if is_flagged { continue }
        current = status
        carrier = sender(index + 1)
      }
    }
  }

  Track { parcel, rows, status: current else panic("the parcel has a report"), moved, carrier }
}

fn tracks_of(mailbox: [Mail], now: Int) -> List<Track> {
  past = mailbox.flat_map(mail => mail.reports()).filter(report => report.hour <= now)
  Set.of(past.map(report => report.parcel)).keys().map(parcel => track_of(parcel, mailbox, now))
}

fn Track.timeline(self) -> List<Text> {
  var lines: List<Text> = ["{@parcel.number}: {@status.label}"]
  for row in @rows {
    flag = row.flagged_in.map(before => " flagged: can't follow {before.label}") else ""
    lines.push("{shown(row.hour)} {row.status.label} email {row.email}{flag}")
  }

  lines
}

fn Track.heading(self, now: Int, stuck_after: Int) -> Str {
  match @status {
    :delivered => "Delivered"
    :returned => "Returned"
    else => if now - @moved >= 24 * stuck_after { "Stuck" } else { "On the way" }
  }
}

fn Track.has_arrived(self) -> Bool { @status is :delivered | :returned }

fn Track.line(self, now: Int) -> Text {
  if @has_arrived() { return "{@parcel.number} {shown(@moved)} {@carrier}" }
  days = counted((now - @moved) / 24, "day")
  "{@parcel.number} {@status.label} {@verb} {shown(@moved)} ({days}) {@carrier}"
}

// Returns what doesn't make sense about one email.
fn Mail.oddities(self, email: Int, tracks: [Track], now: Int) -> List<Text> {
  if self is :newsletter { return ["no tracking number"] }
  if self is :unknown_status(parcel) { return ["{parcel.number}: no known status"] }
  if self is :complaint(parcel) { return ["{parcel.number}: can't tell which status is meant"] }
  if self is :under_bare_headings(statuses) {
    parcels = Status.all.flat_map(status => parcels_with(status, statuses))
    return parcels.map(parcel => "{parcel.number}: can't tell which status is meant")
  }

  var oddities = @reports().filter(report => report.hour > now).map(report => {
    "{report.parcel.number}: {report.status.label} at {shown(report.hour)} is in the future"
  })

  if self is :with_stray(_, _, _) { oddities.insert(0, "5550001234: may be a tracking number") }
  for track in tracks {
    for row in track.rows {
      if row.email == email and row.flagged_in is some(before) {
        update = "{track.parcel.number}: {row.status.label} at {shown(row.hour)}"
        oddities.push("{update} can't follow {before.label}")
      }
    }
  }

  oddities
}

fn expected_lists(mailbox: [Mail], now: Int, stuck_after: Int) -> List<Text> {
  tracks = tracks_of(mailbox, now)
  totals = "{counted(tracks.size, "parcel")} in {counted(mailbox.size, "email")}"
  var lines: List<Text> = ["{totals}, as of {shown(now)}"]
  for heading in ["Stuck", "Delivered", "Returned", "On the way"] {
    listed = tracks
      .filter(track => track.heading(now, stuck_after) == heading)
      .sorted_by(track => if track.has_arrived() { now - track.moved } else { track.moved })
    lines.push("{heading} ({listed.size})")
    lines.append(listed.map(track => track.line(now)))
  }

  var odd = List<Text>()
  for index, mail in mailbox {
    for oddity in mail.oddities(index + 1, tracks, now) {
      odd.push("email {index + 1} {oddity} {sender(index + 1)} \"{mail.subject()}\"")
    }
  }

  lines.push("Doesn't make sense ({odd.size})")
  lines + odd
}

// Compares all the lines that aren't blank, without the spaces that line up their columns.
fn expect_lines(mailbox: [Mail], now: Int, options: Str, expected: [Text], orders: Str = "") {
  input = List.filled_by(mailbox.size, at => mailbox[at].written(at + 1)).join("")
  scenarios.run(main.main, autostart: false, () => {
    write_file("orders.csv", orders)
    outcome = run_command("- --now {shown(now).replace(" ", "T")} {options}", input: input)
    lines = outcome.stdout.lines().filter(line => not line.is_empty())
    stdout = lines.map(line => line.words().list().join(" ")).join("\n")
    expect CommandResult { ..outcome, stdout } == CommandResult { stdout: expected.join("\n") }
  })
}

fn expect_timelines(mailbox: [Mail]) {
  now = 48 + 10
  expected = tracks_of(mailbox, now).flat_map(track => track.timeline())
  expect_lines(mailbox, now, "--timelines", expected)
}

test "the timelines match the model" (mailbox: List<Mail>) with scenarios {
  expect_timelines(mailbox)
}

// On the first morning some events are still in the future, and on the others some parcels have
// waited just long enough to be stuck.
table Morning  | day: Int | options: Str      | stuck_after: Int {
  same_day     | 0        | ""                | 5
  impatient    | 1        | "--stuck-after 1" | 1
  at_the_limit | 5        | ""                | 5
  long_after   | 9        | "--stuck-after 8" | 8
}

test "the morning's lists match the model" (mailbox: List<Mail>, morning: Morning, hour: Hour)
    with scenarios {
  now = 24 * morning.day + hour
  expect_lines(mailbox, now, morning.options, expected_lists(mailbox, now, morning.stuck_after))
}

// Drawn emails seldom have a delivery and a return for one parcel, so this tries each small case.
test "deliveries and returns in one email match the model" with scenarios {
  scans: Scans = [
    (:delivered, each(10, 11, 12)),
    (each(:returning, :returned), 11),
    (:returned, 12),
  ]
  in_order = each(scans, scans.reversed())
  reports = in_order.map(((status, hour)) => Report { parcel: :ups, status, hour })
  neighbor = Report { parcel: :fedex, status: :delivered, hour: 12 }
  says_delivered = each(false, true)
  mailbox: List<Mail> = [
    each(
      Mail.history(:ups, in_order, each(Layout.all), says_delivered),
      Mail.digest(reports + [neighbor], each(Entry.all), says_delivered),
    ),
  ]
  expect_timelines(mailbox)
}

// Drawn emails seldom repeat a status around a delay. Only a sentence is sent later than its event.
test "a status that's repeated after a delay matches the model" with scenarios {
  status: Status = each(:in_transit, :out_for_delivery, :delivery_failed, :ready_for_pickup)
  mailbox: List<Mail> = [
    :single(Report { parcel: :ups, status, hour: 10 }, :header_date),
    :single(Report { parcel: :ups, status, hour: 13 }, each(:header_date, :sentence)),
    :single(Report { parcel: :ups, status: :delayed, hour: 11 }, each(:header_date, :sentence)),
    :single(Report { parcel: :ups, status: each(:accepted, :delayed), hour: 12 }, :sentence),
  ]
  now = 24 * 5 + 12
  expect_lines(mailbox, now, "", expected_lists(mailbox, now, 5))
}

// The shop ships the mailbox's parcels, and two that no email mentions.
table Number | text: Str {
  ups        | "1Z999AA10123456784"
  fedex      | "774912345678"
  postal     | "RR123456785GB"
  silent     | "15501234567890"
  quiet      | "AB123456"
  too_short  | "1234567"
  empty      | ""
}

// These fall before, among and after the emails' times, and the last is always in the future.
table Time   | hour: Int {
  early      | 0
  eleven     | 11
  noon       | 12
  next_day   | 33
  after_mail | 34
  future     | 500
}

type Order = Int where 1 <= it <= 3

data Shipped { order: Order, number: Number, shipped: Time, closed: Time? }

type Export = List<Shipped> where it.size <= 8

fn written(export: [Shipped]) -> Text {
  rows = export.map(row => {
    closed = row.closed.map(time => shown(time.hour)) else ""
    "{row.order},{row.number.text},{shown(row.shipped.hour)},{closed}\n"
  })

  "order,tracking,shipped,closed\n{rows.join("")}"
}

fn Mail.sent(self) -> Int {
  match self {
    :single(report, :header_date | :advertising | :progress_bar) => report.hour
    :under_headings(_, hour) => hour
    else => 24 + 9
  }
}

// Returns when each email that tells of this row was sent.
fn times_told(parcel: Parcel, row: Row, mailbox: [Mail]) -> List<Int> {
  telling = mailbox.filter(mail => mail.reports().any(report => {
    report.parcel == parcel and report.status == row.status and report.hour == row.hour
  }))

  telling.map(mail => mail.sent())
}

// A parcel with no news has no track. `closed` is none for one that's open or reopened.
data Listed {
  number: Text,
  track: Track?,
  moved: Int,
  orders: Text,
  closed: Int?,
  is_reopened: Bool,
}

// If the only progress is a first event of delayed, the wait runs from an earlier shipping.
fn Track.after_shipping(self, shipped: Int?) -> Track {
  is_only_late = @rows[0].status == :delayed and @rows.count(row => row.is_progress) == 1
  if is_only_late and shipped is some(hour) and hour < @rows[0].hour {
    return Track { ..self, moved: hour, verb: "shipped" }
  }

  self
}

// Leaving out the labels, and the delays that were only told afterwards, this row comes first.
fn was_accepted_when_told(track: Track, row: Row, mailbox: [Mail]) -> Bool {
  told = times_told(track.parcel, row, mailbox).max() else panic("an email told of it")
  first = track.rows.first_where(other => match other.status {
    :label_created => false
    :delayed => times_told(track.parcel, other, mailbox).any(sent => sent <= told)
    else => true
  })

  row.status == :accepted and first == row
}

fn listed_of(number: Str, track: Track?, export: [Shipped], mailbox: [Mail], now: Int) -> Listed {
  rows = export.filter(row => row.number.text == number)
  orders = Set.of(rows.map(row => "{row.order}")).keys().join(", ")
  closings = rows.filter_map(row => row.closed?.hour).filter(hour => hour <= now)
  closed = if closings.size == rows.size { closings.min() } else { none }
  is_reopened = closed is some(time) and track is some(known) and known.rows.any(row => {
    (row.is_progress or was_accepted_when_told(known, row, mailbox))
      and times_told(known.parcel, row, mailbox).all(sent => sent >= time)
  })

  shipped = rows.map(row => row.shipped.hour).min()
  waiting = track.map(known => known.after_shipping(shipped))
  Listed {
    number,
    track: waiting,
    moved: waiting?.moved else shipped else panic("it has a row"),
    orders: if rows.is_empty() { "no order" } else { "order {orders}" },
    closed: if is_reopened { none } else { closed },
    is_reopened,
  }
}

fn all_listed(export: [Shipped], mailbox: [Mail], now: Int) -> List<Listed> {
  var all = tracks_of(mailbox, now)
    .map(track => listed_of(track.parcel.number, track, export, mailbox, now))
  for row in export {
    if row.number is :too_short | :empty or all.any(known => known.number == row.number.text) {
      continue
    }

    parcel = listed_of(row.number.text, none, export, mailbox, now)
    if parcel.moved <= now { all.push(parcel) }
  }

  all
}

fn Listed.heading(self, now: Int, stuck_after: Int) -> Str {
  if @track is some(track) { return track.heading(now, stuck_after) }
  if now - @moved >= 24 * stuck_after { "Stuck" } else { "On the way" }
}

fn Listed.is_quiet(self, since: Int?, mailbox: [Mail]) -> Bool {
  time = since else return false
  track = @track else return @moved < time
  track.rows.all(row => times_told(track.parcel, row, mailbox).any(sent => sent < time))
}

fn Listed.line(self, now: Int) -> Text {
  start = @track.map(track => track.line(now))
    else "{@number} no news shipped {shown(@moved)} ({counted((now - @moved) / 24, "day")}) -"
  "{start} {@orders}{if @is_reopened { " (reopened)" } else { "" }}"
}

fn Listed.timeline(self) -> List<Text> {
  var lines = @track.map(track => track.timeline()) else ["{@number}: no news"]
  if @orders != "no order" { lines[0].add(" ({@orders})") }
  lines
}

fn expected_order_lists(
  export: [Shipped],
  mailbox: [Mail],
  now: Int,
  stuck_after: Int,
  since: Int? = none,
) -> List<Text> {
  all = all_listed(export, mailbox, now)
  open = all.filter(parcel => parcel.closed is none)
  fresh = open.filter(parcel => {
    parcel.heading(now, stuck_after) == "Stuck" or not parcel.is_quiet(since, mailbox)
  })

  var totals = "{counted(all.size, "parcel")} in {counted(mailbox.size, "email")}"
  if open.size < all.size { totals.add(", {all.size - open.size} closed") }
  if fresh.size < open.size { totals.add(", {open.size - fresh.size} quiet") }
  var lines: List<Text> = ["{totals}, as of {shown(now)}"]
  for heading in ["Stuck", "Delivered", "Returned", "On the way"] {
    listed = fresh
      .filter(parcel => parcel.heading(now, stuck_after) == heading)
      .sorted_by(parcel => if heading is "Stuck" | "On the way" {
        parcel.moved
      } else {
        -parcel.moved
      })

    lines.push("{heading} ({listed.size})")
    lines.append(listed.map(parcel => parcel.line(now)))
  }

  var odd = List<Text>()
  for index, row in export {
    if row.number == :too_short { odd.push("row {index + 2} bad tracking order {row.order}") }
  }

  for index, mail in mailbox {
    for oddity in mail.oddities(index + 1, tracks_of(mailbox, now), now) {
      is_hidden = all.any(parcel => {
        oddity.starts_with(parcel.number) and parcel.closed is some(time) and mail.sent() < time
      })

      if not is_hidden {
        odd.push("email {index + 1} {oddity} {sender(index + 1)} \"{mail.subject()}\"")
      }
    }
  }

  lines.push("Doesn't make sense ({odd.size})")
  lines + odd
}

test "the lists match the model with a shipments file" (
  export: Export,
  mailbox: List<Mail>,
  morning: Morning,
  hour: Hour,
) with scenarios {
  now = 24 * morning.day + hour
  expected = expected_order_lists(export, mailbox, now, morning.stuck_after)
  expect_lines(mailbox, now, "--shipments orders.csv {morning.options}", expected, written(export))
}

test "the lists match the model with --since" (
  export: Export,
  mailbox: List<Mail>,
  morning: Morning,
  hour: Hour,
  time: Time,
) with scenarios {
  now = 24 * morning.day + hour
  since = min(time.hour, now)  // A later time is refused.
  expected = expected_order_lists(export, mailbox, now, morning.stuck_after, since)
  options = "--shipments orders.csv --since {shown(since).replace(" ", "T")} {morning.options}"
  expect_lines(mailbox, now, options, expected, written(export))
}

// The model's events come from the mailbox alone, so this also tests rule 10.
test "the timelines match the model with a shipments file" (export: Export, mailbox: List<Mail>)
    with scenarios {
  now = 48 + 10
  expected = all_listed(export, mailbox, now).flat_map(parcel => parcel.timeline())
  expect_lines(mailbox, now, "--shipments orders.csv --timelines", expected, written(export))
}
