import ./phrases { Phrasebook }
import ./states { State }

fn facts(text: Str) -> List<State> {
  passage = Passage(text)
  facts_among(passage, Phrasebook().find_all(passage)).map(mention => mention.state)
}

test "a delivery that hasn't happened isn't one" {
  expect facts(
    each(
      "Your parcel has not been delivered.",
      "It hasn’t yet been delivered.",
      "Not delivered",
      "No parcel was delivered.",
      "Your parcel will be\ndelivered on Friday.",
      "It will, weather permitting, be delivered.",
      "It's being delivered today.",
      "It may have been delivered.",
      "We'll write once it has been delivered.",
      "If you're out, it is delivered to a neighbor.",
      "It's delivered to a neighbor if you're out.",
      "Was your parcel delivered?",
      "Get your parcels delivered to a locker.",
      "Delivered by Friday",
      "Delivered by 8pm",
      "Delivered in 2 days",
      "Delivered tomorrow",
      "Delivered: No",
      "It has not been picked up or delivered.",
      "We failed to have it delivered.",
      "We want it delivered quickly.",
    )
  ).is_empty()
}

test "each word that puts a delivery off or in doubt is enough by itself" {
  word = each("not", "never", "expected", "estimated", "scheduled", "soon", "almost", "nearly")
  expect facts("Parcel {word} delivered").is_empty()
  condition =
    each("if", "unless", "once", "when", "whenever", "whether", "until", "before", "after")
  expect facts("Rate us {condition} your parcel is delivered").is_empty()
}

test "a denial holds, however it's spelled or wrapped" {
  apostrophe = each("'", "’", "‘", "´", "`", "")
  denial = each(
    "was never",
    "{each("was", "is", "were")}n{apostrophe}t",
    "{each("has", "have")}n{apostrophe}t been",
  )
  expect facts("It {denial}{each(" ", "\n")}delivered.").is_empty()
}

test "a denial holds past an aside, or along a list" {
  expect facts(
    each(
      "It has not, unfortunately, been delivered.",
      "It wasn't, as we had planned, delivered today.",
      "It was neither delivered nor lost.",
      "It was neither lost, nor delivered.",
      "It has not been weighed, scanned or delivered.",
    )
  ).is_empty()
  expect facts("It has not, though in transit, been delivered.") == [:in_transit]
  expect facts("Believe it or not, your parcel was delivered.") == [:delivered]
}

test "a promise holds past a number between commas" {
  expect facts("We'll write as soon as your parcel, 1Z999AA10123456784, has been delivered.")
    .is_empty()
}

const asides: List<Text> = [
  ", 1Z999AA10123456784,",
  ", number 7749 1234 5678,",
  " (1Z999AA10123456784, 1Z999AA10123456795)",
  ", 1Z999AA10123456784, 1Z999AA10123456795,",
  ", sent on Monday,",
  ", which needed no signature,",
]

test "an aside changes neither a hedge nor a fact" {
  (start, end) = each(
    ("We'll write as soon as your parcel", "has been delivered."),
    ("We cannot confirm that your parcel", "was delivered."),
    ("None of your parcels", "were delivered."),
    ("Rate us after your parcel", "is delivered."),
    ("We hope your parcel", "was returned to sender."),
    ("Your parcel", "was delivered."),
    ("No need to wait in, your parcel", "has been delivered."),
    ("As expected, your parcel", "is in transit."),
  )
  expect facts("{start}{each(asides)} {end}") == facts("{start} {end}")
}

test "a denial holds past a number just before the phrase" {
  expect facts("We could not get your parcel{each(asides[..4])} delivered.").is_empty()
}

test "a form may answer that it wasn't delivered" {
  link = each(": ", " - ", " | ")
  expect facts("Delivered{link}{each("No", "Not yet", "Pending", "false")}").is_empty()
  expect facts("Delivered{link}{each("Yes", "No signature needed", "No. 5 High St")}")
    == [:delivered]
  expect facts("Delivered{link}not yet picked up") == [:delivered]
  expect facts("Label created{link}Pending") == [:label_created]
}

test "a form's answer may be on the next line" { expect facts("Delivered:\nNo").is_empty() }

test "a form means the same however it's laid out" {
  (answer, expected): (Str, List<State>) = each(
    ("No", []),
    ("N", []),
    ("n/a", []),
    ("Not yet", []),
    ("Pending", []),
    ("Yes", [:delivered]),
    ("No signature needed", [:delivered]),
  )
  link = each(": ", " | ", ":\n", ":\n\n | \n\n", "\n\n | ")
  expect facts("Delivered{link}{answer}{each("", "\nThank you.")}") == expected
}

test "a row of a history doesn't answer the row above" {
  expect facts("Delivered\nPending") == [:delivered]
}

test "a prefix or an idiom may deny a delivery too" {
  expect facts("It is {each("un-", "mis-", "non-", "far from ", "anything but ")}delivered.")
    .is_empty()
}

test "a delivery that has happened is one" {
  expect facts(
    each(
      "Your parcel has been delivered.",
      "Delivered by FedEx",
      "Delivered to Ann by courier",
      "On 5 May your parcel was delivered.",
      "Tracking no. 1234567890 was delivered.",
      "You weren't in, so it was delivered to a neighbor.",
      "It was not signed but was delivered.",
      "Do not reply. Delivered! Any questions?",
      "It was delivered, so tell us if it's damaged.",
    )
  ) == [:delivered]
}

test "a hedge leaves the rest of the sentence alone" {
  expect facts("It's in transit and will be delivered on Friday") == [:in_transit]
  expect facts("It could not be delivered and is being returned") == [:delivery_failed, :returning]
  expect facts("It's ready for pickup, and is returned to sender if you don't come")
    == [:ready_for_pickup]
}

test "the carrier's policy isn't a return" {
  expect facts("It's ready for pickup. Uncollected parcels are returned to sender after 7 days.")
    == [:ready_for_pickup]
}

test "a promise that's worded like a fact isn't a delivery" {
  expect facts(each("Delivered to your door by Friday", "Your parcel is delivered next week"))
    .is_empty()
}

const journey_ends: List<Text> = [
  "delivered",
  "delivered to your door",
  "left at the front door",
  "returned to the sender",
]

test "a journey that ends later hasn't ended, wherever the sentence says when" {
  later = each(
    "by Friday",
    "by 8pm",
    "tomorrow",
    "next week",
    "next Monday",
    "in 2 days",
    "within 3 working days",
  )
  expect facts("{each("", "It's ", "Your parcel is ")}{each(journey_ends)} {later}.").is_empty()
}

test "what's done with parcels in general is no status" {
  parcels = each("Parcels", "Unclaimed items", "Please note that all orders")
  expect facts("{parcels} are {each("", "usually ")}{each(journey_ends)}.").is_empty()
  expect facts("It is {each(journey_ends)} {each("after 7 days", "when that time is up")}.")
    .is_empty()
}

test "a report of this parcel counts, in any tense" {
  now = each(
    "It is",
    "Your parcels are",
    "1Z999AA10123456784 and 1Z999AA10123456795 are",
    "They are now",
  )
  expect facts(
    "{now} {each(journey_ends)} {each("next to the bins", "by Ann", "in 2 boxes")}."
  ).size == 1
  past = each("It was", "Parcels have been")
  expect facts(
    "{past} {each(journey_ends)} {each("after 7 days", "safely by noon", "when we called")}."
  ).size == 1
}

const openings: List<Text> = [
  "Have",
  "We aim to have",
  "We're working to have",
  "You can have",
  "We'll have",
  "Thanks for having",
  "Everyone has",
  "We expect",
]

const things: List<Text> = [
  "it",
  "your packages",
  "groceries",
  "1Z999AA10123456784",
  "the item that was ordered",
  "the goods you have bought",
  "your order packed and",
  "them safely",
]

const endings: List<Text> = [
  "delivered today.",
  "delivered at 2:15 pm on January 6, 2027.",
  "left at the front door.",
  "delivered to the sender.",
]

test "to have something delivered says nothing of where it is" {
  expect facts("{each(openings)} {each(things)} {each(endings)}").is_empty()
}

test "a wish holds however its object is punctuated or wrapped" {
  thing = each(
    "your parcel, 1Z999AA10123456784, ",
    "your letters, parcels and pallets ",
    "your parcel (tracking: 1Z999AA10123456784) ",
    "your parcel\n",
    "your parcel\n1Z999AA10123456784 ",
  )
  expect facts("{each("Have", "We aim to have")} {thing}delivered today.").is_empty()
}

test "to aim to have delivered it is a promise too" {
  expect facts("We {each("aim", "plan", "expect", "promise")} to have delivered it by Friday.")
    .is_empty()
}

test "a delivery that has happened is one, whatever else is had" {
  before = each(
    "",
    "Have a nice day. ",
    "We have good news: ",
    "We have an update, ",
    "We have confirmation that ",
    "Have a look\n",
  )
  report = each(
    "we have delivered your parcel",
    "we have now successfully delivered it",
    "we've just delivered it",
    "we have sorted and delivered it",
    "we are pleased to have delivered it",
    "your parcels have been delivered",
    "it has been safely delivered",
    "it has been left at the front door",
    "it's delivered",
    "the driver has marked it delivered",
  )
  expect facts("{before}{report}.") == [:delivered]
  expect facts("We have {each("good news:", "an update,", "an update -")} parcel delivered")
    == [:delivered]
}

test "a wish doesn't reach the next row or cell" {
  expect facts("Have a nice day{each("\n", " | ", "; ")}Parcel delivered") == [:delivered]
}

test "'we have your parcel delivered' isn't an acceptance" {
  expect facts("We have your {each("parcel", "package")} delivered today.").is_empty()
}

test "a wish leaves the parcel's real status alone" {
  expect facts("It's in transit and we aim to have it delivered today") == [:in_transit]
  expect facts("We have it out for delivery") == [:out_for_delivery]
  expect facts("We have news that it has been returned") == [:returned]
}
