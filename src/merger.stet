// Merges a mailbox's emails, one at a time, into a journey for each parcel.
import zone { Zone }
import ./contents { may_deliver }
import ./email { Email }
import ./journey { Journey, Step }
import ./ledger { Ledger }
import ./search_terms { SearchTerms }
import ./tellings { Tellings }
import ./timeline { Event }
import ./updates { Problem, Reading, Update }

// What the owner needs to find an email again.
pub data Source { sender: Text, subject: Text, sent: Moment? }

pub type Oddity = unread(Problem) | in_the_future(Update)

// Returns the number that its line in the report begins with.
pub fn Oddity.number(self) -> Str? {
  match self {
    :in_the_future(update) => update.parcel
    :unread(:no_status(number) | :unclear(number) | :stray_number(number)) => number
    :unread(:damaged(_) | :no_date | :no_number) => none
  }
}

pub data Note { email: Int, oddity: Oddity }

pub data Parcel { number: Text, journey: Journey }

// What an email says when it tells of this step.
pub fn Parcel.update(self, step: Step) -> Update {
  Update { parcel: @number, state: step.event.state, time: step.event.time }
}

pub type Merger {
  pub readonly now: Moment,
  pub readonly notes: List<Note> = [],
  pub readonly tellings: Tellings,
  sources: List<Source> = [],
  ledger: Ledger,
}
  // Every note and event is from an email that has been read, and no event is in the future.
  claim every note in @notes { 1 <= note.email <= @sources.size }
  claim every parcel: Text {
    every event: Event {
      if @ledger.holds(parcel, event) { 1 <= event.email <= @sources.size and event.time <= @now }
    }
  }

pub fn Merger.new(now: Moment) -> Merger {
  claim result.now == now and result.sources.is_empty()
  claim result.tellings == Tellings()

  Merger { now, tellings: Tellings(), ledger: Ledger() }
}

// Call this in the order of the mailbox.
pub fn Merger.add(edit self, email: Email, terms: SearchTerms, local: Zone) {
  spec said = updates.read(email, terms, local)
  spec number = (old @sources).size + 1

  claim @sources
    == old @sources + [Source { sender: email.sender, subject: email.subject, sent: email.sent }]
  claim @now == old @now

  // Each update and each problem is recorded, and an email that gives no update is listed.
  claim every update in said.updates { @has_update(update, number) }
  claim every problem in said.problems { @has_note(number, :unread(problem)) }
  claim if said.updates.is_empty() { @notes.any(note => note.email == number) }

  // No earlier note or event is lost, and each new one is what this email says, with its number.
  claim only_adds_notes(old @notes, @notes, said, number)
  claim only_adds_events(old @ledger, @ledger, said, number)

  // An event only counts as told before a time if an email that was sent before then tells it.
  claim every update: Update {
    every time: Moment {
      @tellings.was_told_before(update, time)
        == ((old @tellings).was_told_before(update, time)
          or (said.updates.has(update) and email.sent is some(sent) and sent < time))
    }
  }

  // Rules 4 and 7 hold of each delivery that's recorded from this email.
  claim every parcel: Text {
    every event: Event {
      if @ledger.holds(parcel, event) and event.email == number and event.state == :delivered {
        updates.contents_of(email, terms, local) is some(found)
          and may_deliver(found, said.updates, parcel, event.time)
      }
    }
  }

  @sources.push(Source { sender: email.sender, subject: email.subject, sent: email.sent })
  position = @sources.size
  reading = updates.read(email, terms, local)
  @tellings.record(reading.updates, email.sent)
  for at, problem in reading.problems {
    invariant every done in reading.problems[..at] { @has_note(number, :unread(done)) }
    invariant only_adds_notes(old @notes, @notes, said, number)

    @notes.push(Note { email: position, oddity: :unread(problem) })
  }

  for at, update in reading.updates {
    invariant every done in reading.updates[..at] { @has_update(done, number) }
    invariant every problem in said.problems { @has_note(number, :unread(problem)) }
    invariant only_adds_notes(old @notes, @notes, said, number)
    invariant only_adds_events(old @ledger, @ledger, said, number)

    // A wrong date far in the future would keep its parcel from ever being stuck.
    if update.time > @now {
      @notes.push(Note { email: position, oddity: :in_the_future(update) })
    } else {
      @ledger.record(update.parcel, Event {
        time: update.time,
        state: update.state,
        email: position,
      })
    }
  }
}

spec fn Merger.has_note(self, email: Int, oddity: Oddity) -> Bool {
  @notes.any(note => note.email == email and note.oddity == oddity)
}

// If an update repeats an earlier one, that's the event that the timeline has for it.
spec fn Merger.has_update(self, update: Update, email: Int) -> Bool {
  if update.time > @now {
    @notes.any(
      note => note.email == email and note.oddity is :in_the_future(noted) and noted == update
    )
  } else {
    @ledger.knows(update.parcel, update.state, update.time)
  }
}

spec fn only_adds_notes(before: [Note], after: [Note], reading: Reading, email: Int) -> Bool {
  before.is_prefix_of(after) and every note in after[before.size..] {
    note.email == email and match note.oddity {
      :unread(problem) => reading.problems.has(problem)
      :in_the_future(update) => reading.updates.has(update)
    }
  }
}

spec fn only_adds_events(before: Ledger, after: Ledger, reading: Reading, email: Int) -> Bool {
  every parcel: Text {
    every event: Event {
      if before.holds(parcel, event) {
        after.holds(parcel, event)
      } else if after.holds(parcel, event) {
        event.email == email and any update in reading.updates {
          update.parcel == parcel and update.state == event.state and update.time == event.time
        }
      }
    }
  }
}

pub fn Merger.email_count(self) -> Int { @sources.size }

pub fn Merger.source(self, email: Int) -> Source { @sources[email - 1] }

pub fn Merger.has_parcel(self, number: Str) -> Bool { @ledger.timelines.has(number) }

// Returns the parcels in the order that the mailbox first reports them.
pub fn Merger.parcels(self) -> List<Parcel> {
  // Each timeline gives one parcel, with its own number and its own events.
  claim result.map(parcel => parcel.number) == @ledger.timelines.keys()
  claim every parcel in result {
    parcel.journey == journey.replay(@ledger.timelines[parcel.number].events)
  }

  @ledger.timelines.map((number, timeline) => {
    Parcel { number, journey: journey.replay(timeline.events) }
  })
}
