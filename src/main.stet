// parcels MAILBOX
//
// Reads a mailbox of carriers' status emails, and lists where each parcel stands. It saves nothing,
// so each run works everything out from the mailbox.
import cli
import io
import system
import zone { Zone }
import extra/mbox
import ./email
import ./entries { Entry }
import ./local_time
import ./merger { Merger }
import ./own_numbers { OwnNumbers }
import ./phrase_file
import ./phrases { Phrasebook }
import ./report { Report }
import ./search_terms { SearchTerms }
import ./shipment_file { ShipmentFile }
import ./shipments { Shipments }
import ./tracking

type Days = Int where it >= 1

// Lists the parcels that are stuck or delivered, and the updates that don't make sense.
data Options {
  mailbox: cli.FileOrDash,  // an mbox file, or - for standard input
  stuck_after: Days = 5,    // a parcel is stuck after this many days without progress
  phrases: cli.File?,       // a CSV file of more phrases, each with its state
  shipments: cli.File?,     // a CSV file of orders, each with its tracking number
  now: Text?,               // take this as the current time, as in 2027-01-07T08:00
  since: Text?,             // list only the parcels that are stuck, or have news since this time
  timelines: Bool,          // print every parcel's timeline in place of the lists
  parcel: Text?,            // print this parcel's timeline in place of the lists
  order: Text?,             // print the timelines of this order's parcels in place of the lists
}
  where order is none or shipments is not none, "--order needs --shipments",
    order is none or parcel is none, "--order can't be used with --parcel"

Options is cli.Cli {
  mailbox as "MAILBOX"
  stuck_after as "--stuck-after DAYS"
  phrases as "--phrases FILE"
  shipments as "--shipments FILE"
  now as "--now TIME"
  since as "--since TIME"
  parcel as "--parcel NUMBER"
  order as "--order ID"
}

// The message is for the user.
type BadInput { message: Text }

fn current_time(given: Text?, local: Zone) -> Moment {
  text = given else return Clock.now()
  local_time.parse(text, local)
    else fail BadInput { message: "--now needs a time such as 2027-01-07T08:00" }
}

fn since_time(given: Text?, now: Moment, local: Zone) -> Moment? {
  since = local_time.parse(try given, local)
    else fail BadInput { message: "--since needs a time such as 2027-01-07T08:00" }
  if since > now {
    fail BadInput { message: "--since can't be after the current time" }
  }

  since
}

fn load_phrasebook(own: cli.File?) -> Phrasebook {
  file = own else return Phrasebook()
  phrases = phrase_file.parse(io.read_text(file.path())) catch e {
    fail BadInput { message: "can't read the phrases: {e}" }
  }

  Phrasebook.with_own(phrases) else fail BadInput { message: "there are too many phrases" }
}

fn load_shipments(given: cli.File?, now: Moment, local: Zone) -> ShipmentFile {
  file = given else return ShipmentFile { shipments: Shipments() }
  text = io.read_text(file.path()) catch e {
    fail BadInput { message: "can't read the shipments: {e}" }
  }

  shipment_file.parse(text, now, local) catch e {
    fail BadInput { message: "can't read the shipments: \"{file.setting()}\": {e}" }
  }
}

fn merge_mailbox(mailbox: cli.FileOrDash, terms: SearchTerms, now: Moment, local: Zone) -> Merger {
  var input = io.reader_or_stdin(mailbox.path()), messages = mbox.Reader.new(), merger = Merger(now)
  messages.max_message_bytes = Size.largest()  // One huge email mustn't cost the whole report.
  var is_first = true
  while messages.next(() => input.next()) is some(message) {
    // Any email can have the header that marks a folder's own data, but that data only comes first.
    if not (is_first and message.is_folder_data()) {
      merger.add(email.decode(message, local), terms, local)
    }

    is_first = false
  }

  merger
}

fn find_parcel(parcels: [Entry], typed: Str) -> Entry {
  number = tracking.normalized(typed)
  parcels.first_where(parcel => parcel.number == number)
    else fail BadInput { message: "the mailbox has no update for {number}" }
}

// Returns an order's parcels, in the file's order.
fn find_order(parcels: [Entry], shipments: Shipments, order: Str) -> List<Entry> {
  wanted =
    Map.of(parcels.filter(parcel => parcel.orders.has(order)), parcel => (parcel.number, parcel))
  if wanted.is_empty() {
    fail BadInput { message: "no parcel has been shipped for order {order}" }
  }

  shipments.by_number.filter_map((number, _) => wanted.get(number))
}

fn run(options: Options) -> Text {
  local = zone.local(system.time_zone()) catch e { fail BadInput { message: "{e}" } }
  now = current_time(options.now, local)
  since = since_time(options.since, now, local)
  file = load_shipments(options.shipments, now, local)
  terms = SearchTerms {
    phrasebook: load_phrasebook(options.phrases),
    own_numbers: OwnNumbers(file.shipments.by_number.keys()),
  }

  merger = merge_mailbox(options.mailbox, terms, now, local) catch e {
    fail BadInput { message: "can't read the mailbox: {e}" }
  }

  parcels = entries.all(merger, file.shipments, since)
  shows_orders = options.shipments is not none
  report = Report { merger, local, stuck_after: 24h * options.stuck_after, shows_orders }
  if options.parcel is some(typed) { return report.timelines([find_parcel(parcels, typed)]) }
  if options.order is some(order) {
    return report.timelines(find_order(parcels, file.shipments, order))
  }

  if options.timelines { report.timelines(parcels) } else { report.lists(parcels, file.bad_rows) }
}

fn report_error(exit_code: u8, message: Str) -> u8 {
  io.report(exit_code, "parcels: {system.unquoted_line(message)}")
}

fn main() -> u8 {
  options = cli.read<Options>("parcels") catch e { return cli.report(e) }
  output = run(options) catch e { return report_error(2, e.message) }
  io.with_stdout(print => print(output)) catch e {
    return report_error(3, "the output is incomplete: {e}")
  }

  0
}
