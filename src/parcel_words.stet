// The words for a parcel, and where each counts as one. The columns differ, and answers depend on
// that. Every word counts before the "to" of "delivered your parcel to".
//
// - in_report: "Parcel delivered" is a report, and no slogan.
// - in_denial: "My parcel never arrived" denies a delivery.
// - after_not: "None of the parcels were delivered" does too, since its "none" reaches past this.
// - in_list: "A and parcel B" share a status.
// - in_heading: "Parcels delivered" may be a heading.
// - is_label: "Parcel 12345678" gives a tracking number.
pub table ParcelWord | is_plural: Bool | in_report: Bool | in_denial: Bool | after_not: Bool
    | in_list: Bool | in_heading: Bool | is_label: Bool {
  //             plural  report  denial  not     list    heading label
  parcel       | false | true  | true  | true  | true  | false | true
  package      | false | true  | true  | true  | true  | false | true
  shipment     | false | true  | true  | true  | true  | false | true
  item         | false | true  | true  | true  | true  | false | false
  order        | false | false | true  | true  | false | false | false
  consignment  | false | false | false | false | true  | false | true
  parcels      | true  | false | true  | true  | false | true  | true
  packages     | true  | false | true  | true  | false | true  | true
  shipments    | true  | false | true  | false | false | true  | true
  items        | true  | false | true  | false | false | true  | false
  orders       | true  | false | true  | false | false | true  | false
  consignments | true  | false | false | false | false | false | false
}

pub fn parcel_word(word: Str) -> ParcelWord? { ParcelWord.from_name(word) }
