// What the owner's shop says about its parcels.

// One row of the file, or all the rows that have one number.
pub data Shipment { orders: Set<Text>, shipped: Moment, closed: Moment? }

// The parcels are in the file's order.
pub type Shipments { pub readonly by_number: Map<Text, Shipment> }

pub fn Shipments.new() -> Shipments { Shipments { by_number: Map() } }

pub fn Shipments.add(edit self, number: Str, row: Shipment) {
  // The row's parcel has its orders, and no other parcel changes.
  claim @by_number.get(number) is some(merged) and merged.orders.has_all(row.orders)
  claim every other: Text {
    other == number or @by_number.get(other) == (old @by_number).get(other)
  }

  // It was shipped at the earliest time. It's closed only if every row is, again at the earliest.
  claim @by_number.get(number) is some(merged) and match (old @by_number).get(number) {
    none => merged.shipped == row.shipped and merged.closed == row.closed
    some(earlier) => merged.orders.has_all(earlier.orders)
      and merged.shipped == min(earlier.shipped, row.shipped)
      and if earlier.closed is some(first) and row.closed is some(second) {
        merged.closed == min(first, second)
      } else {
        merged.closed is none
      }
  }

  edit parcel = @by_number.get_or_insert(number, row)
  parcel.orders.add_all(row.orders)
  parcel.shipped = min(parcel.shipped, row.shipped)
  parcel.closed = match (parcel.closed, row.closed) {
    (some(before), some(closed)) => min(before, closed)
    else => none
  }
}
