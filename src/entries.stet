// Matches the mailbox's parcels to the shop's shipments.
import ./journey { Journey, Standing, Step }
import ./merger { Merger, Parcel }
import ./shipments { Shipments }
import ./tellings { Tellings }
import ./updates { Update }

pub type News = reported(Journey) | no_news(shipped: Moment)

pub type Closing = open | closed(Moment) | reopened

// All that's known of one parcel. It has no orders if it isn't in the file.
pub data Entry { number: Text, news: News, orders: List<Text>, closing: Closing }

// Returns the parcels in the order that the mailbox first reports them, and then those with no
// news in the file's order.
pub fn all(merger: Merger, shipments: Shipments) -> List<Entry> {
  reported = merger.parcels().map(parcel => {
    shipment = shipments.by_number.get(parcel.number)
    Entry {
      number: parcel.number,
      news: :reported(parcel.journey),
      orders: shipment?.orders.keys() else [],
      closing: closing_of(parcel, shipment?.closed, merger.tellings),
    }
  })

  reported + shipments.by_number.filter_map((number, shipment) => {
    if merger.has_parcel(number) or shipment.shipped > merger.now { return none }
    closing = shipment.closed.map(time => Closing.closed(time)) else :open
    Entry { number, news: :no_news(shipment.shipped), orders: shipment.orders.keys(), closing }
  })
}

// Progress reopens a parcel unless the owner had been told of it by the closing time.
fn closing_of(parcel: Parcel, closed: Moment?, tellings: Tellings) -> Closing {
  time = closed else return :open
  has_news = parcel.journey.steps.any(step => {
    update = Update { parcel: parcel.number, state: step.event.state, time: step.event.time }
    step.is_progress and not tellings.was_told_before(update, time)
  })

  if has_news { :reopened } else { :closed(time) }
}

// Says whether this leaves out a line about the parcel, from an email that was sent at this time.
pub fn Closing.hides(self, sent: Moment?) -> Bool {
  self is :closed(time) and sent is some(moment) and moment < time
}

pub fn News.standing(self, now: Moment, stuck_after: Duration) -> Standing {
  match self {
    :reported(journey) => journey.standing(now, stuck_after)
    :no_news(shipped) => if now - shipped >= stuck_after { :stuck } else { :on_the_way }
  }
}

// When the parcel was last known to move.
pub fn News.since(self) -> Moment {
  match self {
    :reported(journey) => journey.last_progress
    :no_news(shipped) => shipped
  }
}

pub fn News.label(self) -> Str {
  match self {
    :reported(journey) => journey.state.label
    :no_news(_) => "no news"
  }
}

pub fn News.steps(self) -> [Step] {
  match self {
    :reported(journey) => journey.steps
    :no_news(_) => []
  }
}
