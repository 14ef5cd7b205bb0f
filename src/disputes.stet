// A subject may say that a parcel was delivered while the body says that it wasn't, as in a
// customer's reply to the carrier's notice.
import ./contents { Contents }
import ./lists
import ./marking { Mark, Marked }
import ./passage { Passage }
import ./sections
import ./sightings { Sightings, could_date_a_delivery }
import ./statements { Statement }

// The parcels that a body says weren't delivered.
pub data Denied {
  numbers: Set<Text> = Set(),
  has_unnamed: Bool = false,  // A denial has no number in its sentence, so it may be about any.
}

// `denials` has the last word of each.
pub fn Denied.new(marked: Marked, denials: [Int]) -> Denied {
  var denied = Denied {}
  if denials.is_empty() { return denied }

  passage = marked.passage
  numbers = marked.marks.filter(mark => mark.is_number())
  var denied_words = Set<Int>()
  for denial in denials {
    if number_denied(passage, numbers, denial) is some(first) {
      denied_words.add(first)
    } else {
      denied.has_unnamed = true
    }
  }

  // The parcels of a list share a denial.
  for sentence in marked.marks.chunks_by(mark => passage.words[mark.first].sentence) {
    for part in statements.split_by_parcel(passage, sentence) {
      if part.any(mark => denied_words.has(mark.first)) {
        denied.numbers.extend(part.filter_map(mark => mark.number()))
      }
    }
  }

  denied
}

// Returns the first word of the number that a denial is about, if its sentence has one.
fn number_denied(passage: Passage, numbers: [Mark], denial: Int) -> Int? {
  next = numbers.partition_point(number => number.first < denial)
  near = numbers[max(next - 1, 0)..min(next + 1, numbers.size)].filter(
    number => passage.words[number.first].sentence == passage.words[denial].sentence
  )

  // In "we didn't deliver B" or "not delivered: B", the parcel comes after its denial.
  has_object = near.last() is some(after)
    and after.first > denial
    and passage.gap_before(denial + 1) is " " | ": "
    and passage.word(denial + 1) != "and"
    and lists.is_link(passage, denial + 1, after.first)
  if has_object { near.last()?.first } else { near.first()?.first }
}

pub fn Denied.add(edit self, more: Denied) {
  @numbers.add_all(more.numbers)
  if more.has_unnamed { @has_unnamed = true }
}

// What it takes to judge each of an email's parcels.
pub type Dispute {
  denied: Denied,
  announced: Set<Text>,         // The subject says that these were delivered.
  announces_any: Bool,          // It says "delivered" with no number.
  delivery_times: Set<Moment>,  // The body gives these to its deliveries.
  is_digest: Bool,
}

// An unnamed denial is only heeded where the subject is, since a digest's may just be a count.
pub fn Dispute.new(email: Contents, is_digest: Bool, heeds_subject: Bool) -> Dispute {
  // If the body denies the subject's delivery, that only stands with a time from the body.
  claim every parcel: Text {
    every known: Sightings {
      if email.denies_its_subject(parcel)
          and (heeds_subject or email.denied.numbers.has(parcel))
          and known.has(:delivered)
          and not known.came_back()
          and not result.is_unsettled(parcel, known) {
        any found in known.found {
          found.state == :delivered and could_date_a_delivery(email.body, found.time)
        }
      }
    }
  }

  announcements = email.subject.filter(statement => delivers(statement))
  var delivery_times = Set<Moment>()
  for status in sightings.statuses_in(email.body, doubt: :delivery) {
    invariant every time: Moment {
      if delivery_times.has(time) { could_date_a_delivery(email.body, time) }
    }

    if status.state == :delivered and status.when is some(:at(time, _)) { delivery_times.add(time) }
  }

  Dispute {
    denied: Denied { ..email.denied, has_unnamed: email.denied.has_unnamed and heeds_subject },
    announced: Set.of(announcements.flat_map(statement => statement.numbers)),
    announces_any: announcements.any(statement => not statement.has_number()),
    delivery_times,
    is_digest,
  }
}

// Says whether the subject and the body are left at odds about this parcel.
pub fn Dispute.is_unsettled(self, parcel: Str, known: Sightings) -> Bool {
  is_announced = @announces_any or @announced.has(parcel)
  is_denied = @denied.has_unnamed
    or @denied.numbers.has(parcel)
    or (@is_digest and known.has(:delivery_failed))
  is_dated = known.found.any(found => {
    found.state == :delivered and found.not_before is not none and @delivery_times.has(found.time)
  })

  // A digest's subject needn't be about a parcel that has another status.
  is_about_others = @is_digest and not known.found.is_empty() and not known.has(:delivered)
  is_announced and is_denied and not (is_dated or is_about_others or known.came_back())
}

fn delivers(statement: Statement) -> Bool {
  statement.statuses.any(status => status.state == :delivered)
}

// Returns the parcels that the subject delivers, though the body's only delivery for them fell
// short. Unlike a denial, a shortfall yields to any delivery in the body, since it may just be
// late.
pub fn unconfirmed(email: Contents, parcels: [Text], heeds_subject: Bool) -> Set<Text> {
  is_short = email.shortfalls.has_unnamed and heeds_subject
  var short = if is_short { Set.of(parcels) } else { copy email.shortfalls.numbers }
  if short.is_empty() { return short }

  if email.body.any(statement => delivers(statement)) {
    // The subject may then be about those deliveries alone.
    if parcels.size == 1 or not heeds_subject { return Set() }
    parts = (sections.split(email.body) else []).filter(
      part => part.statements.any(statement => delivers(statement))
    )
    short = short.difference(Set.of(parts.flat_map(part => part.parcels)))
  }

  announcements = email.subject.filter(statement => delivers(statement))
  if announcements.any(statement => not statement.has_number()) { return short }
  short.intersection(Set.of(announcements.flat_map(statement => statement.numbers)))
}
