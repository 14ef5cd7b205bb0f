// What the owner's shop says about its parcels.

// One row of the file, or all the rows that have one number.
pub data Shipment { orders: Set<Text>, shipped: Moment, closed: Moment? }

// The parcels are in the file's order.
pub type Shipments { pub readonly by_number: Map<Text, Shipment> }

pub fn Shipments.new() -> Shipments { Shipments { by_number: Map() } }

pub fn Shipments.add(edit self, number: Str, row: Shipment) {
  edit parcel = @by_number.get_or_insert(number, row)
  parcel.orders.add_all(row.orders)
  parcel.shipped = min(parcel.shipped, row.shipped)
  parcel.closed = match (parcel.closed, row.closed) {
    (some(before), some(closed)) => min(before, closed)
    else => none
  }
}
