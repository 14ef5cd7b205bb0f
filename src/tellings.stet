// When the owner was first told of each event. A timeline only keeps the first email in the mailbox
// that tells of it, which needn't be the first that was sent.
import ./updates { Update }

pub type Tellings { first_sent: Map<Update, Moment> }

pub fn Tellings.new() -> Tellings { Tellings { first_sent: Map() } }

pub fn Tellings.was_told_before(self, update: Update, time: Moment) -> Bool {
  @first_sent.get(update) is some(sent) and sent < time
}

// Takes in all the updates of one email. One with no date was sent before nothing.
pub fn Tellings.record(edit self, told: [Update], sent: Moment?) {
  moment = sent else return
  for update in told {
    edit first = @first_sent.get_or_insert(update, moment)
    first = min(first, moment)
  }
}
