// Matches the mailbox's parcels to the shop's shipments.
import ./journey { Journey, Step }
import ./merger { Merger, Parcel }
import ./shipments { Shipments }
import ./tellings { Tellings }
import ./updates { Update }
import ./waits { Standing, Wait }

pub type News = reported(Journey, Wait) | no_news(shipped: Moment)

pub type Closing = open | closed(Moment) | reopened

// All that's known of one parcel. It has no orders if it isn't in the file.
pub data Entry {
  number: Text,
  news: News,
  orders: List<Text>,
  closing: Closing,
  has_nothing_new: Bool,
}

// Where the morning's report has a parcel. The first two are only counted.
pub type Place = closed | quiet | listed(Standing)

// Returns the parcels in the order that the mailbox first reports them, and then those with no
// news in the file's order.
pub fn all(merger: Merger, shipments: Shipments, since: Moment?) -> List<Entry> {
  // Rule 8: each parcel that has been shipped is there, and none is there twice.
  claim every number, shipment in shipments.by_number {
    if shipment.shipped <= merger.now { result.any(entry => entry.number == number) }
  }

  claim every later in 0..result.size {
    every earlier in 0..later { result[earlier].number != result[later].number }
  }

  // Each of the mailbox's parcels keeps its journey, and no other parcel has one.
  spec mailed = merger.parcels()
  claim mailed.size <= result.size and every at, entry in result {
    if at < mailed.size {
      wait = waits.of(mailed[at], shipments.by_number.get(entry.number)?.shipped, merger.tellings)
      entry.number == mailed[at].number and entry.news == :reported(mailed[at].journey, wait)
    } else {
      shipments.by_number.get(entry.number) is some(shipment)
        and entry.news == :no_news(shipment.shipped)
    }
  }

  // The others are the shipped parcels that the mailbox lacks, in the file's order.
  spec silent = shipments.by_number.filter_map((number, shipment) => {
    if merger.has_parcel(number) or shipment.shipped > merger.now { none } else { number }
  })

  claim result.size == mailed.size + silent.size
    and every at, number in silent { result[mailed.size + at].number == number }

  claim every entry in result {
    match shipments.by_number.get(entry.number) {
      some(shipment) => entry.orders == shipment.orders.keys()
      none => entry.orders.is_empty()
    }
  }

  // Rule 9: a parcel is only closed if all its progress was told before its closing time.
  claim every entry in result {
    if shipments.by_number.get(entry.number)?.closed is some(time) {
      entry.closing
        == if is_old_news(entry.number, entry.news, merger.tellings, time) {
          Closing.closed(time)
        } else {
          Closing.reopened
        }
    } else {
      entry.closing == :open
    }
  }

  // Rule 11: a parcel is only quiet if there's nothing about it that's new since then.
  claim every entry in result {
    entry.has_nothing_new
      == (since is some(time) and was_all_known(entry.number, entry.news, merger.tellings, time))
  }

  reported = merger.parcels().map(parcel => {
    shipment = shipments.by_number.get(parcel.number)
    Entry {
      number: parcel.number,
      news: :reported(parcel.journey, waits.of(parcel, shipment?.shipped, merger.tellings)),
      orders: shipment?.orders.keys() else [],
      closing: closing_of(parcel, shipment?.closed, merger.tellings),
      has_nothing_new: since is some(time) and has_nothing_new(parcel, time, merger.tellings),
    }
  })

  reported + shipments.by_number.filter_map((number, shipment) => {
    if merger.has_parcel(number) or shipment.shipped > merger.now { return none }
    Entry {
      number,
      news: :no_news(shipment.shipped),
      orders: shipment.orders.keys(),
      closing: shipment.closed.map(time => Closing.closed(time)) else :open,
      has_nothing_new: since is some(time) and shipment.shipped < time,
    }
  })
}

spec fn is_old_news(parcel: Str, news: News, tellings: Tellings, closed: Moment) -> Bool {
  :reported(journey, _) = news else return true
  every at, step in journey.steps {
    was_progress = step.event.state == :accepted and every earlier in journey.steps[..at] {
      earlier.event.state == :label_created
        or (earlier.event.state == :delayed
          and tellings.came_before(told(parcel, step), told(parcel, earlier)))
    }

    if step.is_progress or was_progress { tellings.was_told_before(told(parcel, step), closed) }
  }
}

spec fn told(parcel: Str, step: Step) -> Update {
  Update { parcel, state: step.event.state, time: step.event.time }
}

spec fn was_all_known(parcel: Str, news: News, tellings: Tellings, since: Moment) -> Bool {
  match news {
    :no_news(shipped) => shipped < since
    :reported(journey, _) => every step in journey.steps {
      tellings.was_told_before(told(parcel, step), since)
    }
  }
}

// Progress reopens a parcel unless the owner had been told of it by the closing time.
fn closing_of(parcel: Parcel, closed: Moment?, tellings: Tellings) -> Closing {
  time = closed else return :open
  for at, step in parcel.journey.steps {
    counts = step.is_progress or was_accepted_when_told(parcel, at, tellings)
    if counts and not tellings.was_told_before(parcel.update(step), time) { return :reopened }
  }

  :closed(time)
}

// A backdated delay notice gets a parcel's acceptance flagged. That mustn't close the parcel again,
// which would take it off the stuck list.
fn was_accepted_when_told(parcel: Parcel, at: Int, tellings: Tellings) -> Bool {
  step = parcel.journey.steps[at]
  step.event.state == :accepted
    and parcel.journey.steps[..at].all(earlier => match earlier.event.state {
      :label_created => true
      :delayed => tellings.came_before(parcel.update(step), parcel.update(earlier))
      else => false
    })
}

// Unlike closing, this counts every event, even one that's flagged or isn't progress.
fn has_nothing_new(parcel: Parcel, since: Moment, tellings: Tellings) -> Bool {
  parcel.journey.steps.all(step => tellings.was_told_before(parcel.update(step), since))
}

pub fn Entry.place(self, now: Moment, stuck_after: Duration) -> Place {
  // Rule 5: only closing keeps a parcel that has stopped moving off the stuck list.
  spec is_stuck = @news.standing(now, stuck_after) == :stuck
  claim (result == :listed(:stuck)) == (is_stuck and @closing is :open | :reopened)

  // A closed parcel only counts as closed, and one that's neither closed nor quiet is on its list.
  claim (result == :closed) == (@closing is :closed(_))
  claim (result == :quiet) == (@has_nothing_new and not is_stuck and @closing is :open | :reopened)
  claim if result is :listed(list) { list == @news.standing(now, stuck_after) }

  if @closing is :closed(_) { return :closed }
  standing = @news.standing(now, stuck_after)
  if @has_nothing_new and standing != :stuck { :quiet } else { :listed(standing) }
}

// The stuck list has the same parcels, with the same rows, with or without `--since`.
pub proof fn since_leaves_the_stuck_list_alone(
  merger: Merger,
  shipments: Shipments,
  since: Moment,
  stuck_after: Duration,
) {
  spec plain = all(merger, shipments, none)
  spec narrowed = all(merger, shipments, since)
  claim narrowed.size == plain.size and every at, entry in plain {
    (narrowed[at].place(merger.now, stuck_after) == :listed(:stuck))
        == (entry.place(merger.now, stuck_after) == :listed(:stuck))
      and Entry { ..narrowed[at], has_nothing_new: false } == entry
  }
}

// Says whether this leaves out a line about the parcel, from an email that was sent at this time.
pub fn Closing.hides(self, sent: Moment?) -> Bool {
  self is :closed(time) and sent is some(moment) and moment < time
}

pub fn News.standing(self, now: Moment, stuck_after: Duration) -> Standing {
  // A parcel that no carrier has mentioned never passes for one that has arrived.
  claim if self is :no_news(shipped) {
    result is :stuck | :on_the_way and (result == :stuck) == (now - shipped >= stuck_after)
  }

  // Any other follows the rule that's proved in waits.stet.
  claim if self is :reported(journey, wait) {
    result == wait.standing(journey.state, now, stuck_after)
  }

  match self {
    :reported(journey, wait) => wait.standing(journey.state, now, stuck_after)
    :no_news(_) => @wait().standing(none, now, stuck_after)
  }
}

pub fn News.wait(self) -> Wait {
  match self {
    :reported(_, wait) => wait
    :no_news(shipped) => :shipped(shipped)
  }
}

pub fn News.label(self) -> Str {
  match self {
    :reported(journey, _) => journey.state.label
    :no_news(_) => "no news"
  }
}

pub fn News.steps(self) -> [Step] {
  match self {
    :reported(journey, _) => journey.steps
    :no_news(_) => []
  }
}
