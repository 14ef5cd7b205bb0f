// The carriers' own words for each state. Where two phrases overlap, the one that starts first
// wins, and then the longer, so "could not be delivered" is never read as "delivered".
import ./states { State }

pub fn phrases_for(state: State) -> List<Text> {
  match state {
    :label_created => [
      "label created",
      "label has been created",
      "label was created",
      "created a label",
      "pre-shipment",
      "shipment information sent",
      "shipment information received",
      "shipping information received",
      "electronic notification received",
      "we're expecting it",
    ]
    :accepted => [
      "accepted",
      "picked up",
      "origin scan",
      "in possession of",
      "we've got it",
      "dropped off",
      "we have your package",
      "we have your parcel",
      "we've got your parcel",
      "has shipped",
      "has been shipped",
      "has been dispatched",
      "order shipped",
      "status: shipped",
      "collected by our driver",
      "collected from sender",
      "collected from the sender",
      "we've received your parcel",
      "we have received your parcel",
    ]
    :in_transit => [
      "in transit",
      "in-transit",
      "on its way",
      "on the way",
      "on their way",
      "departed",
      "departure scan",
      "arrival scan",
      "arrived at facility",
      "arrived at a facility",
      "arrived at usps",
      "arrived at fedex",
      "arrived at the depot",
      "arrived at our depot",
      "arrived at hub",
      "arrived at our usps",
      "arrived at the sorting center",
      "arrived at the sorting centre",
      "arrived at sort facility",
      "arrived at delivery facility",
      "arrived at post office",
      "at local fedex facility",
      "left fedex origin facility",
      "processed at",
      "processed through",
      "cleared customs",
      "clearance processing complete",
    ]
    :delayed => [
      "delayed", "running late", "arriving late", "delivery exception", "shipment exception",
      "on hold", "held in customs", "held at customs", "clearance delay", "missent",
      "still in transit", "still in-transit", "remains in transit", "remains in-transit",
      "remain in transit", "in transit since", "in-transit since", "delayed in transit",
      "stuck in transit",
    ]
    :out_for_delivery => [
      "out for delivery",
      "on fedex vehicle for delivery",
      "on vehicle for delivery",
      "with delivery courier",
      "out with courier",
      "loaded on delivery vehicle",
    ]
    :delivery_failed => [
      "delivery attempted",
      "attempted delivery",
      "attempted to deliver",
      "delivery failed",
      "failed delivery",
      "delivery attempt failed",
      "delivery was unsuccessful",
      "failed to deliver",
      "tried to deliver",
      "unable to deliver",
      "could not deliver",
      "couldn't deliver",
      "could not be delivered",
      "couldn't be delivered",
      "we missed you",
      "notice left",
      "undeliverable",
    ]
    :ready_for_pickup => [
      "ready for pickup",
      "ready for pick up",
      "ready for pick-up",
      "ready to be picked up",
      "available for pickup",
      "ready for collection",
      "ready to collect",
      "awaiting collection",
      "delivered to a pickup point",
      "delivered to ups access point",
      "delivered to a ups access point",
      "delivered to a parcel shop",
    ]
    :delivered => [
      "delivered",
      "delivery complete",
      "delivery completed",
      "signed for by",
      "left at front door",
      "left at the front door",
      "left in your safe place",
      "picked up by the recipient",
      "picked up by the customer",
      "picked up by customer",
      "collected by the recipient",
      "picked up at post office",
      "picked up at a post office",
      "picked up at the post office",
      "picked up at postal facility",
      "picked up at a postal facility",
      "picked up at the postal facility",
      // These are one phrase each, since a row of a history has just one status.
      "delivered, individual picked up at post office",
      "delivered, individual picked up at postal facility",
    ]
    :returning => [
      "returning to sender",
      "returning to the sender",
      "returning package to shipper",
      "return to sender",
      "being returned",
      "on its way back",
    ]
    :returned => [
      "returned to sender",
      "returned to the sender",
      "returned to shipper",
      "returned to the shipper",
      "has been returned",
      "was returned",
      "status: returned",
      "parcel returned",
      "package returned",
      "delivered to sender",
      "delivered to the sender",
      "delivered back to",
    ]
  }
}

// These hold one of the phrases above, but say nothing about where the parcel is now.
pub const ignored: List<Text> = [
  "email was delivered",
  "e-mail was delivered",
  "message was delivered",
  "we have your package delivered",
  "we have your parcel delivered",
  "cards accepted",
  "returns accepted",
]
