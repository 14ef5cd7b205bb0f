// Reads the shop's CSV export, which has a row for each order and parcel.
import csv
import unicode
import zone { Zone }
import ./local_time
import ./shipments { Shipment, Shipments }
import ./tracking

// A row is judged in this order.
pub type Column = order | tracking | shipped | closed

// `row` is the number that a spreadsheet shows, and `order` is empty if the row has none.
pub data BadRow { row: Int, column: Column, order: Text }

pub data ShipmentFile { shipments: Shipments, bad_rows: List<BadRow> = [] }

pub data MissingColumn { column: Column }

MissingColumn is Shown {
  fn text(self) -> Text { "there's no column named {@column.name}" }
}

pub fn parse(text: Str, now: Moment, local: Zone) -> ShipmentFile {
  strict = csv.repair(text, ',', csv.Leniency { trim_around_quotes: true })
  var rows = csv.reader(strict, ',')
  places = find_columns(if rows.next() { rows.row[..] } else { [] })
  var file = ShipmentFile { shipments: Shipments() }
  while rows.next() {
    cells = Cells { row: rows.row, places }
    if cells.get(:tracking).is_empty() { continue }
    (number, shipment) = cells.read(now, local) catch column {
      file.bad_rows.push(BadRow { row: rows.row_number, column, order: cells.get(:order) })
      continue
    }

    file.shipments.add(number, shipment)
  }

  file
}

fn find_columns(names: [Text]) -> Map<Column, Int> {
  var places = Map<Column, Int>()
  for column in Column.all {
    if names.find_where(name => unicode.trim(name).lower_ascii() == column.name) is some(place) {
      places[column] = place
    } else if column != :closed {
      fail MissingColumn { column }
    }
  }

  places
}

data Cells { row: [Text], places: read Map<Column, Int> }

// A cell that the row or the file doesn't have is empty.
fn Cells.get(self, column: Column) -> Str {
  place = @places.get(column) else return ""
  unicode.trim(@row.get(place) else return "")
}

// Fails with the first column that's bad.
fn Cells.read(self, now: Moment, local: Zone) -> (Text, Shipment) {
  if @get(:order).is_empty() { fail Column.order }
  number = tracking.normalized(@get(:tracking))
  if not tracking.is_valid(number) { fail Column.tracking }
  shipped = local_time.parse(@get(:shipped), local) else fail Column.shipped

  var closed: Moment? = none
  if not @get(:closed).is_empty() {
    time = local_time.parse(@get(:closed), local) else fail Column.closed

    // This comes before the rows are merged, since a row that isn't closed yet keeps its parcel
    // open.
    if time <= now { closed = time }
  }

  (number, Shipment { orders: Set.of(["{@get(:order)}"]), shipped, closed })
}
