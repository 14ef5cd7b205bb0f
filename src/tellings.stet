// When the owner was first told of each event. A timeline only keeps the first email in the mailbox
// that tells of it, which needn't be the first that was sent.
import ./updates { Update }

pub type Tellings { first_sent: Map<Update, Moment> }

pub fn Tellings.new() -> Tellings {
  claim every update: Update {
    every time: Moment { not result.was_told_before(update, time) }
  }

  Tellings { first_sent: Map() }
}

pub fn Tellings.was_told_before(self, update: Update, time: Moment) -> Bool {
  @first_sent.get(update) is some(sent) and sent < time
}

// Takes in all the updates of one email. One with no date was sent before nothing.
pub fn Tellings.record(edit self, told: [Update], sent: Moment?) {
  claim every update: Update {
    every time: Moment {
      @was_told_before(update, time)
        == ((old self).was_told_before(update, time)
          or (told.has(update) and sent is some(at) and at < time))
    }
  }

  moment = sent else return
  for update in told {
    edit first = @first_sent.get_or_insert(update, moment)
    first = min(first, moment)
  }
}
