// Works out which events a digest, an email about several parcels, reports for each of them.
import ./contents { gives_another_state }
import ./lone_statuses
import ./sections
import ./sightings {
  Sightings, could_date_a_delivery, has_no_loose_forecast, is_back, reports_delivery_back,
}
import ./statements { Statement }
import ./subjects { parcels_in_doubt }

// Leaves out the parcels that can't be matched to their statuses.
pub fn read(subject: [Statement], body: [Statement], sent: Moment) -> Map<Text, Sightings> {
  claim every parcel, known in result {
    every found in known.found {
      if found.state == :delivered and gives_another_state(subject, parcel) {
        could_date_a_delivery(subject, found.time) or could_date_a_delivery(body, found.time)
      }
    }
  }

  claim every own in subject + body {
    if has_no_loose_forecast(subject + body) and own.statuses.any(status => is_back(status)) {
      every parcel in own.numbers { result.get(parcel)?.tells_of_delivery_back == true }
    }
  }

  doubted = parcels_in_doubt(subject)
  var by_parcel = Map<Text, Sightings>()
  all = if is_subject_needed(subject, body) { subject + body } else { copy body }
  parts = lone_statuses.certain_parts(sections.split(all) else [], body)
  prove every own in all {
    if own.has_number() and own.has_status() {
      any part in parts { part.parcels == own.numbers and part.statements.has(own) }
    }
  }

  for at, section in parts {
    invariant every done in parts[..at] {
      if reports_delivery_back(done.statements) {
        every parcel in done.parcels { by_parcel.get(parcel)?.tells_of_delivery_back == true }
      }
    }

    trusting = sightings.read(none, section.statements, sent, doubt: :nothing)
    doubting = sightings.read(none, section.statements, sent, doubt: :delivery)
    prove every found in doubting.found {
      if found.state == :delivered {
        could_date_a_delivery(subject, found.time) or could_date_a_delivery(body, found.time)
      }
    }

    spec earlier = by_parcel
    for place, parcel in section.parcels {
      invariant every number: Text {
        if earlier.get(number)?.tells_of_delivery_back == true {
          by_parcel.get(number)?.tells_of_delivery_back == true
        }
      }

      invariant if trusting.tells_of_delivery_back and doubting.tells_of_delivery_back {
        every done in section.parcels[..place] {
          by_parcel.get(done)?.tells_of_delivery_back == true
        }
      }

      more = if doubted.has(parcel) { doubting } else { trusting }
      edit known = by_parcel.get_or_insert(parcel, Sightings { found: [], is_unclear: false })
      known.add(more)
    }
  }

  by_parcel
}

// A subject such as "2 parcels delivered" needn't be about all of them.
pub fn is_subject_needed(subject: [Statement], body: [Statement]) -> Bool {
  subject.any(statement => statement.has_number())
    or not body.any(statement => statement.has_status())
}
