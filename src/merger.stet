// Merges a mailbox's emails, one at a time, into a journey for each parcel.
import zone { Zone }
import ./email { Email }
import ./journey { Journey }
import ./ledger { Ledger }
import ./phrases { Phrasebook }
import ./timeline { Event }
import ./updates { Problem, Update }

// What the owner needs to find an email again.
pub data Source { sender: Text, subject: Text }

pub type Oddity = unread(Problem) | in_the_future(Update)

pub data Note { email: Int, oddity: Oddity }

pub data Parcel { number: Text, journey: Journey }

pub type Merger {
  pub readonly now: Moment,
  pub readonly notes: List<Note> = [],
  sources: List<Source> = [],
  ledger: Ledger,
}

pub fn Merger.new(now: Moment) -> Merger { Merger { now, ledger: Ledger() } }

// Call this in the order of the mailbox.
pub fn Merger.add(edit self, email: Email, phrasebook: Phrasebook, local: Zone) {
  @sources.push(Source { sender: email.sender, subject: email.subject })
  position = @sources.size
  reading = updates.read(email, phrasebook, local)
  for problem in reading.problems {
    @notes.push(Note { email: position, oddity: :unread(problem) })
  }

  for update in reading.updates {
    // A wrong date far in the future would keep its parcel from ever being stuck.
    if update.time > @now {
      @notes.push(Note { email: position, oddity: :in_the_future(update) })
    } else {
      @ledger.record(update.parcel, Event {
        time: update.time,
        state: update.state,
        email: position,
      })
    }
  }
}

pub fn Merger.email_count(self) -> Int { @sources.size }

pub fn Merger.source(self, email: Int) -> Source { @sources[email - 1] }

// Returns the parcels in the order that the mailbox first reports them.
pub fn Merger.parcels(self) -> List<Parcel> {
  @ledger.timelines.map((number, timeline) => {
    Parcel { number, journey: journey.replay(timeline.events) }
  })
}
