// Settles what an email says where its subject and its body are at odds. A subject may deliver a
// parcel while the body takes that back, as in a customer's reply to the carrier's notice. Or it
// may tell of a return that the body only calls a delivery.
import ./bodies { Body }
import ./contents { Contents }
import ./digests { is_subject_needed }
import ./histories
import ./retractions { Scope }
import ./sections
import ./sightings { Account, Sightings, could_date_a_delivery }
import ./statements { Statement }
import ./subjects { announces_return }

// Returns the same parcels, without the events that can't be believed.
pub fn settle(email: Contents, said: [Account]) -> List<Account> {
  // It only takes events away, and never the fact that those it leaves were a delivery back.
  claim result.size == said.size and every at, account in result {
    account.parcel == said[at].parcel and is_part_of(account.known, said[at].known)
  }

  // If the body denies the subject's delivery, that only stands with a time from the body.
  claim every account in result {
    if email.denies_its_subject(account.parcel)
        and (said.size <= 1 or email.body.retracted.by_denial.numbers.has(account.parcel)) {
      dates_its_delivery(email.body, account.known)
    }
  }

  claim if said.size > 1
      and announces_return(email.subject)
      and result.any(account => account.known.has(:delivered)) {
    result.any(account => account.known.has_return())
  }

  dispute = Dispute(email, said.map(account => account.parcel))
  weighed =
    said.map(account => Account { ..account, known: dispute.weigh(account.parcel, account.known) })

  // If no parcel has a digest's return, any "delivered" may be the delivery back.
  if dispute.is_digest
      and announces_return(email.subject)
      and not weighed.any(account => account.known.has_return()) {
    return weighed.map(account => Account { ..account, known: account.known.without_deliveries() })
  }

  weighed
}

pub spec fn is_part_of(kept: Sightings, all: Sightings) -> Bool {
  every found in kept.found {
    all.found.has(found) and kept.tells_of_delivery_back == all.tells_of_delivery_back
  }
}

pub spec fn dates_its_delivery(body: Body, known: Sightings) -> Bool {
  if known.has(:delivered) and not known.came_back() {
    any found in known.found {
      found.state == :delivered and could_date_a_delivery(body.statements, found.time)
    }
  }
}

// What it takes to judge each of an email's parcels.
type Dispute {
  announced: Scope,  // The subject says that these were delivered.
  denied: Scope,
  short: Set<Text>,             // The body's only delivery for these fell short.
  delivery_times: Set<Moment>,  // The body gives these to its deliveries.
  is_digest: Bool,
}

fn Dispute.new(email: Contents, parcels: [Text]) -> Dispute {
  (body, retracted) = (email.body.statements[..], email.body.retracted)
  is_digest = parcels.size > 1
  announcements = email.subject.filter(statement => delivers(statement))

  // A retraction with no number is only heeded where the subject is, since a digest's may just be
  // a count.
  heeds_subject = not is_digest or is_subject_needed(email.subject, body)
  Dispute {
    announced: Scope {
      numbers: Set.of(announcements.flat_map(statement => statement.numbers)),
      has_unnamed: announcements.any(statement => not statement.has_number()),
    },
    denied: Scope {
      numbers: retracted.by_denial.numbers,
      has_unnamed: retracted.by_denial.has_unnamed and heeds_subject,
    },
    short: short_parcels(email.body, parcels, heeds_subject),
    delivery_times: delivery_times_in(body),
    is_digest,
  }
}

// A denial is weighed first, since it leaves a parcel no event at all. A shortfall only takes away
// the subject's delivery. Neither applies to a parcel that came back.
fn Dispute.weigh(self, parcel: Str, known: Sightings) -> Sightings {
  claim is_part_of(result, known)

  if not @announced.covers(parcel) or known.came_back() { return known }
  if @is_denied(parcel, known) { return Sightings.unclear() }
  if not @short.has(parcel) { return known }
  Sightings { ..known, is_unclear: known.is_unclear or known.found.is_empty() }.without_deliveries()
}

// Says whether the body denies this parcel's delivery, and nothing outweighs that.
fn Dispute.is_denied(self, parcel: Str, known: Sightings) -> Bool {
  has_denial = @denied.covers(parcel) or (@is_digest and known.has(:delivery_failed))
  is_dated = known.found.any(found => {
    found.state == :delivered and found.not_before is not none and @delivery_times.has(found.time)
  })

  is_excused = if @is_digest {
    // The subject needn't be about a parcel that has another status.
    not known.found.is_empty() and not known.has(:delivered)
  } else {
    // Once the shortfall has taken away the subject's delivery, the parcel has just come back.
    @short.has(parcel) and known.tells_of_delivery_back
  }

  has_denial and not (is_dated or is_excused)
}

// Unlike a denial, a shortfall yields to any delivery in the body, since that may just be late.
fn short_parcels(body: Body, parcels: [Text], heeds_subject: Bool) -> Set<Text> {
  scope = body.retracted.by_shortfall
  short = if scope.has_unnamed and heeds_subject { Set.of(parcels) } else { copy scope.numbers }
  if short.is_empty() or not body.statements.any(statement => delivers(statement)) { return short }

  // The subject may then be about those deliveries alone.
  if parcels.size == 1 or not heeds_subject { return Set() }
  parts = (sections.split(body.statements) else []).filter(
    part => part.statements.any(statement => delivers(statement))
  )
  short.difference(Set.of(parts.flat_map(part => part.parcels)))
}

fn delivery_times_in(body: [Statement]) -> Set<Moment> {
  claim every time: Moment {
    if result.has(time) { could_date_a_delivery(body, time) }
  }

  var times = Set<Moment>()
  for status in histories.statuses_in(body, doubt: :delivery) {
    if status.state == :delivered and status.when is some(:at(time, _)) { times.add(time) }
  }

  times
}

fn delivers(statement: Statement) -> Bool {
  statement.statuses.any(status => status.state == :delivered)
}
