// Matches the mailbox's parcels to the shop's shipments.
import ./journey { Journey, Standing, Step }
import ./merger { Merger }
import ./shipments { Shipments }

pub type News = reported(Journey) | no_news(shipped: Moment)

// All that's known of one parcel. It has no orders if it isn't in the file.
pub data Entry { number: Text, news: News, orders: List<Text> }

// Returns the parcels in the order that the mailbox first reports them, and then those with no
// news in the file's order.
pub fn all(merger: Merger, shipments: Shipments) -> List<Entry> {
  reported = merger.parcels().map(parcel => {
    orders = shipments.by_number.get(parcel.number)?.orders.keys() else []
    Entry { number: parcel.number, news: :reported(parcel.journey), orders }
  })

  reported + shipments.by_number.filter_map((number, shipment) => {
    if merger.has_parcel(number) or shipment.shipped > merger.now { return none }
    Entry { number, news: :no_news(shipment.shipped), orders: shipment.orders.keys() }
  })
}

pub fn News.standing(self, now: Moment, stuck_after: Duration) -> Standing {
  match self {
    :reported(journey) => journey.standing(now, stuck_after)
    :no_news(shipped) => if now - shipped >= stuck_after { :stuck } else { :on_the_way }
  }
}

// When the parcel was last known to move.
pub fn News.since(self) -> Moment {
  match self {
    :reported(journey) => journey.last_progress
    :no_news(shipped) => shipped
  }
}

pub fn News.label(self) -> Str {
  match self {
    :reported(journey) => journey.state.label
    :no_news(_) => "no news"
  }
}

pub fn News.steps(self) -> [Step] {
  match self {
    :reported(journey) => journey.steps
    :no_news(_) => []
  }
}
