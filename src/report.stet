// Writes the morning's lists, and the timelines. All text from an email goes through
// `format_table`, which keeps its control characters from reaching the terminal.
import printf
import unicode
import zone { Zone }
import ./entries { Entry, Place }
import ./journey { Journey, Step }
import ./merger { Merger, Oddity }
import ./shipment_file { BadRow }
import ./states { State }
import ./waits { Standing, Wait }

pub data Report { merger: read Merger, local: read Zone, stuck_after: Duration, shows_orders: Bool }

const subject_columns = 50

pub fn Report.lists(self, parcels: [Entry], bad_rows: [BadRow]) -> Text {
  emails = @merger.email_count().with_noun("email", "emails")
  var text = "{parcels.size.with_noun("parcel", "parcels")} in {emails}"
  for (place, word) in [(Place.closed, "closed"), (Place.quiet, "quiet")] {
    count = parcels.count(parcel => @place(parcel) == place)
    if count > 0 { text.add(", {count.with_commas()} {word}") }
  }

  text.add(", as of {@time(@merger.now)}\n")
  for standing in Standing.all {
    var listed = parcels.filter(parcel => @place(parcel) == :listed(standing))

    // The parcels that have waited longest come first, and so do the latest arrivals.
    listed.sort_by(parcel => {
      start = parcel.news.wait().start().micros()
      if standing is :delivered | :returned { -start } else { start }
    })

    text.add(section(title(standing), listed.map(parcel => @parcel_row(parcel))))
  }

  text.add(section("Doesn't make sense", bad_rows.map(bad => bad_row(bad)) + @odd_rows(parcels)))
  text
}

fn Report.place(self, parcel: Entry) -> Place { parcel.place(@merger.now, @stuck_after) }

pub fn Report.timelines(self, parcels: [Entry]) -> Text {
  parcels
    .map(parcel => {
      rows = parcel.news.steps().map(step => @step_row(step))
      orders = if parcel.orders.is_empty() { "" } else { " ({orders_text(parcel.orders)})" }
      "{parcel.number}: {parcel.news.label()}{orders}\n{indented_table(rows)}"
    })
    .join("\n")
}

fn Report.step_row(self, step: Step) -> List<Text> {
  flag = step.flagged_in.map(before => "flagged: can't follow {before.label}") else ""
  [@time(step.event.time), step.event.state.label, "email {step.event.email}", flag]
}

table title(standing: Standing) -> Str {
  :stuck      => "Stuck"
  :delivered  => "Delivered"
  :returned   => "Returned"
  :on_the_way => "On the way"
}

fn section(heading: Str, rows: [List<Text>]) -> Text {
  "\n{heading} ({rows.size.with_commas()})\n{indented_table(rows)}"
}

fn indented_table(rows: [List<Text>]) -> Text {
  unicode.format_table(rows, []).lines().map(line => "  {line.trim_end()}\n").join("")
}

fn Report.time(self, moment: Moment) -> Text { @local.format("%Y-%m-%d %H:%M", moment) }

fn Report.parcel_row(self, parcel: Entry) -> List<Text> {
  var row: List<Text> = [parcel.number]
  row.append(match parcel.news {
    :reported(journey, wait) => @journey_cells(journey, wait)
    :no_news(_) => [parcel.news.label(), @wait_text(parcel.news.wait()), "-"]
  })

  if @shows_orders {
    row.push(
      orders_text(parcel.orders) + if parcel.closing == :reopened { " (reopened)" } else { "" }
    )
  }

  row
}

fn Report.journey_cells(self, journey: Journey, wait: Wait) -> List<Text> {
  latest = journey.steps.last_where(step => step.flagged_in is none)
    else panic("a parcel's state comes from one of its steps")
  carrier = @merger.source(latest.event.email).sender
  if journey.finished_at is some(finished) { return [@time(finished), carrier] }
  [journey.state.label, @wait_text(wait), carrier]
}

fn Report.wait_text(self, wait: Wait) -> Text {
  days = ((@merger.now - wait.start()).seconds() / 86_400).with_noun("day", "days")
  match wait {
    :last_moved(time) => "last moved {@time(time)} ({days})"
    :shipped(time) => "shipped {@time(time)} ({days})"
  }
}

// A timeline's heading isn't in a table, so this has to replace control characters itself.
fn orders_text(orders: [Text]) -> Text {
  if orders.is_empty() {
    "no order"
  } else {
    "order {printf.replace_control_chars(orders.join(", "))}"
  }
}

fn bad_row(bad: BadRow) -> List<Text> {
  [
    "row {bad.row}",
    "bad {bad.column.name}",
    orders_text(if bad.order.is_empty() { [] } else { [bad.order] }),
  ]
}

// Lists the flagged updates and the emails that couldn't be used, in the order of the mailbox.
fn Report.odd_rows(self, parcels: [Entry]) -> List<List<Text>> {
  closings = Map.of(parcels, parcel => (parcel.number, parcel.closing))
  var entries = List<(Int, Text)>()
  for note in @merger.notes {
    is_hidden = note.oddity.number() is some(number)
      and closings.get(number) is some(closing)
      and closing.hides(@merger.source(note.email).sent)
    if is_hidden { continue }
    entries.push((note.email, @oddity_text(note.oddity)))
  }

  for parcel in parcels {
    for step in parcel.news.steps() {
      before = step.flagged_in else continue
      if parcel.closing.hides(@merger.source(step.event.email).sent) { continue }
      update = @update_text(parcel.number, step.event.state, step.event.time)
      entries.push((step.event.email, "{update} can't follow {before.label}"))
    }
  }

  entries.sort_by(((email, _)) => email)
  entries.map(((email, what)) => ["email {email}", what, @source_text(email)])
}

fn Report.update_text(self, parcel: Str, state: State, moment: Moment) -> Text {
  "{parcel}: {state.label} at {@time(moment)}"
}

fn Report.oddity_text(self, oddity: Oddity) -> Text {
  match oddity {
    :in_the_future(update) =>
      "{@update_text(update.parcel, update.state, update.time)} is in the future"
    :unread(:damaged(damage)) => "may have been read only in part: {damage}"
    :unread(:no_date) => "no date"
    :unread(:no_number) => "no tracking number"
    :unread(:no_status(parcel)) => "{parcel}: no known status"
    :unread(:unclear(parcel)) => "{parcel}: can't tell which status is meant"
    :unread(:stray_number(number)) => "{number}: may be a tracking number"
  }
}

fn Report.source_text(self, email: Int) -> Text {
  source = @merger.source(email)
  "{source.sender} \"{unicode.truncate(source.subject, subject_columns)}\"".trim_start()
}
