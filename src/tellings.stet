// When the owner was first and last told of each event. A timeline only keeps the first email in
// the mailbox that tells of it, which needn't be the first that was sent.
import ./updates { Update }

data Sent { first: Moment, last: Moment }

pub type Tellings { sent: Map<Update, Sent> }

pub fn Tellings.new() -> Tellings {
  claim every update: Update {
    every time: Moment { not result.was_told_before(update, time) }
  }

  Tellings { sent: Map() }
}

pub fn Tellings.was_told_before(self, update: Update, time: Moment) -> Bool {
  @sent.get(update) is some(sent) and sent.first < time
}

// Says whether every email that tells of `earlier` was sent before any that tells of `later`.
pub fn Tellings.came_before(self, earlier: Update, later: Update) -> Bool {
  @sent.get(earlier) is some(one) and @sent.get(later) is some(other) and one.last < other.first
}

// Takes in all the updates of one email. One with no date was sent before nothing.
pub fn Tellings.record(edit self, told: [Update], sent: Moment?) {
  claim every update: Update {
    every time: Moment {
      @was_told_before(update, time)
        == ((old self).was_told_before(update, time)
          or (told.has(update) and sent is some(at) and at < time))
    }
  }

  moment = sent else return
  for update in told {
    edit known = @sent.get_or_insert(update, Sent { first: moment, last: moment })
    known = Sent { first: min(known.first, moment), last: max(known.last, moment) }
  }
}
