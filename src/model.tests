// Compares the whole program with a plain model of the spec, on generated mailboxes.
import codec
import server/scenarios { CommandResult, run_command }
import ./main

// Stages only go up. The model has its own list of states, so that it shares nothing with the code.
table Status       | label: Str         | phrase: Str               | stage: Int {
  label_created    | "label created"    | "Label created"           | 0
  accepted         | "accepted"         | "Picked up"               | 1
  in_transit       | "in transit"       | "Departed"                | 2
  delayed          | "delayed"          | "Held at customs"         | 2
  out_for_delivery | "out for delivery" | "On vehicle for delivery" | 2
  delivery_failed  | "delivery failed"  | "Could not be delivered"  | 2
  ready_for_pickup | "ready for pickup" | "Ready to collect"        | 2
  delivered        | "delivered"        | "Delivered"               | 3
  returning        | "returning"        | "Being returned"          | 4
  returned         | "returned"         | "Returned to sender"      | 5
}

table Parcel | number: Str {
  ups        | "1Z999AA10123456784"
  fedex      | "774912345678"
}

type Hour = Int where 10 <= it <= 13
type Style = header_date | sentence | html | advertising | postal

data Report { parcel: Parcel, status: Status, hour: Hour, style: Style }

fn Report.email(self) -> Text {
  (number, phrase) = (@parcel.number, @status.phrase)
  late = "Date: 6 Jan 2027 09:00 +0000"
  rest = match @style {
    :header_date => "Date: 5 Jan 2027 {@hour + 2}:00 +0200\nSubject: {phrase}\n\nWaybill {number}"
    :sentence => "{late}\n\nParcel {number}: {phrase} at {@hour - 5}:00 EST on January 5, 2027."
    :advertising => {
      footer =
        "Have your packages delivered to a locker. Over 20 million parcels delivered every day."
      "Date: 5 Jan 2027 {@hour}:00 +0000\nSubject: Parcel {number}: {phrase}\n\n{footer}"
    }
    :postal => {
      wording = match @status {
        :delivered => "Picked up at the post office"
        :returned => "Delivered, To Original Sender"
        else => phrase
      }

      promise = "We aim to have your parcel delivered today."
      "{late}\n\nParcel {number}: {wording} on January 5, 2027 at {@hour}:00.\n{promise}"
    }
    :html => {
      page =
        "<p>Tracking ID <b>{number}</b><table><tr><td>2027-01-05 {@hour}:00<td>{phrase}</table>"
      "{late}\nContent-Type: text/html\nContent-Transfer-Encoding: base64\n\n{codec.base64(page)}"
    }
  }

  "From a@carrier.example Wed Jan  6 09:00:00 2027\n{rest}\n\n"
}

// Returns the words of a parcel's timeline.
fn expected_timeline(parcel: Parcel, reports: [Report]) -> Text {
  var current: Status? = none, rows = ""
  for hour in 10..=13 {
    var seen = List<Status>()
    for index, report in reports {
      if report.parcel != parcel or report.hour != hour or seen.has(report.status) { continue }
      seen.push(report.status)
      rows.add(" 2027-01-05 {hour}:00 {report.status.label} email {index + 1}")
      if current is some(before)
          and (report.status.stage < before.stage
            or (before == :delivered and report.status != :delivered)) {
        rows.add(" flagged: can't follow {before.label}")
      } else {
        current = report.status
      }
    }
  }

  state = current else panic("the parcel has a report")
  "{parcel.number}: {state.label}{rows}"
}

test "the timelines match the model" (reports: List<Report>) with scenarios {
  parcels = Set.of(reports.map(report => report.parcel)).keys()
  expected = parcels.map(parcel => expected_timeline(parcel, reports)).join(" ")
  mailbox = reports.map(report => report.email()).join("")
  scenarios.run(main.main, autostart: false, () => {
    outcome = run_command("- --timelines --now 2027-01-07", input: mailbox)
    expect CommandResult { ..outcome, stdout: outcome.stdout.words().list().join(" ") }
      == CommandResult { stdout: expected }
  })
}
