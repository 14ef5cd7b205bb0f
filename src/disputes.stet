// A subject may say that a parcel was delivered while the body says that it wasn't, as in a
// customer's reply to the carrier's notice.
import ./contents { Contents }
import ./retractions { Scope }
import ./sections
import ./sightings { Sightings, could_date_a_delivery }
import ./statements { Statement }

// What it takes to judge each of an email's parcels.
pub type Dispute {
  denied: Scope,
  announced: Set<Text>,         // The subject says that these were delivered.
  announces_any: Bool,          // It says "delivered" with no number.
  delivery_times: Set<Moment>,  // The body gives these to its deliveries.
  is_digest: Bool,
}

// An unnamed denial is only heeded where the subject is, since a digest's may just be a count.
pub fn Dispute.new(email: Contents, is_digest: Bool, heeds_subject: Bool) -> Dispute {
  // If the body denies the subject's delivery, that only stands with a time from the body.
  claim every parcel: Text {
    every known: Sightings {
      if email.denies_its_subject(parcel)
          and (heeds_subject or email.body.retracted.by_denial.numbers.has(parcel))
          and known.has(:delivered)
          and not known.came_back()
          and not result.is_unsettled(parcel, known) {
        any found in known.found {
          found.state == :delivered and could_date_a_delivery(email.body.statements, found.time)
        }
      }
    }
  }

  announcements = email.subject.filter(statement => delivers(statement))
  var delivery_times = Set<Moment>()
  for status in sightings.statuses_in(email.body.statements, doubt: :delivery) {
    invariant every time: Moment {
      if delivery_times.has(time) { could_date_a_delivery(email.body.statements, time) }
    }

    if status.state == :delivered and status.when is some(:at(time, _)) { delivery_times.add(time) }
  }

  Dispute {
    denied: Scope {
      ..email.body.retracted.by_denial,
      has_unnamed: email.body.retracted.by_denial.has_unnamed and heeds_subject,
    },
    announced: Set.of(announcements.flat_map(statement => statement.numbers)),
    announces_any: announcements.any(statement => not statement.has_number()),
    delivery_times,
    is_digest,
  }
}

// Says whether the subject and the body are left at odds about this parcel.
pub fn Dispute.is_unsettled(self, parcel: Str, known: Sightings) -> Bool {
  is_announced = @announces_any or @announced.has(parcel)
  is_denied = @denied.has_unnamed
    or @denied.numbers.has(parcel)
    or (@is_digest and known.has(:delivery_failed))
  is_dated = known.found.any(found => {
    found.state == :delivered and found.not_before is not none and @delivery_times.has(found.time)
  })

  // A digest's subject needn't be about a parcel that has another status.
  is_about_others = @is_digest and not known.found.is_empty() and not known.has(:delivered)
  is_announced and is_denied and not (is_dated or is_about_others or known.came_back())
}

fn delivers(statement: Statement) -> Bool {
  statement.statuses.any(status => status.state == :delivered)
}

// Returns the parcels that the subject delivers, though the body's only delivery for them fell
// short. Unlike a denial, a shortfall yields to any delivery in the body, since it may just be
// late.
pub fn unconfirmed(email: Contents, parcels: [Text], heeds_subject: Bool) -> Set<Text> {
  is_short = email.body.retracted.by_shortfall.has_unnamed and heeds_subject
  var short = if is_short {
    Set.of(parcels)
  } else {
    copy email.body.retracted.by_shortfall.numbers
  }

  if short.is_empty() { return short }

  if email.body.statements.any(statement => delivers(statement)) {
    // The subject may then be about those deliveries alone.
    if parcels.size == 1 or not heeds_subject { return Set() }
    parts = (sections.split(email.body.statements) else []).filter(
      part => part.statements.any(statement => delivers(statement))
    )
    short = short.difference(Set.of(parts.flat_map(part => part.parcels)))
  }

  announcements = email.subject.filter(statement => delivers(statement))
  if announcements.any(statement => not statement.has_number()) { return short }
  short.intersection(Set.of(announcements.flat_map(statement => statement.numbers)))
}
