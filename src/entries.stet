// Matches the mailbox's parcels to the shop's shipments.
import ./journey { Journey }
import ./merger { Merger }
import ./shipments { Shipments }

// All that's known of one parcel. It has no orders if it isn't in the file.
pub data Entry { number: Text, journey: Journey, orders: List<Text> }

// Returns the parcels in the order that the mailbox first reports them.
pub fn all(merger: Merger, shipments: Shipments) -> List<Entry> {
  merger.parcels().map(parcel => {
    orders = shipments.by_number.get(parcel.number)?.orders.keys() else []
    Entry { number: parcel.number, journey: parcel.journey, orders }
  })
}
