// What was found in an email, and when that allows a parcel to be called delivered. The rules are
// for claims alone, and share no code with the functions that follow them.
import ./bodies { Body }
import ./sightings { could_date, could_date_a_delivery, has_no_loose_forecast, is_back }
import ./statements { Statement }
import ./states { State }
import ./updates { Update }

pub data Contents { subject: List<Statement>, body: Body, sent: Moment }

// Rules 4 and 7 allow this delivery, which is one of the email's `updates`.
pub spec fn may_deliver(email: Contents, updates: [Update], parcel: Str, time: Moment) -> Bool {
  email.allows_delivery(parcel, time)
    and (not email.tells_of_delivery_back(parcel) or is_delivered_before_return(updates, parcel))
    and (not email.denies_its_subject(parcel) or is_dated_in_body(email, updates, parcel))
}

// Rule 4: an email that tells of a delivery back only delivers the parcel if that came first.
pub spec fn is_delivered_before_return(updates: [Update], parcel: Str) -> Bool {
  any delivery in updates {
    any back in updates {
      delivery.parcel == parcel
        and delivery.state == :delivered
        and back.parcel == parcel
        and back.state == :returned
        and delivery.time < back.time
    }
  }
}

// Rule 4: if the body denies the subject's delivery, it also has to give that parcel's a time.
pub spec fn is_dated_in_body(email: Contents, updates: [Update], parcel: Str) -> Bool {
  any delivery in updates {
    delivery.parcel == parcel
      and delivery.state == :delivered
      and could_date_a_delivery(email.body.statements, delivery.time)
  }
}

// Rule 5: a delay notice gives no other event unless it says when. A return may be worded as a
// delivery.
pub spec fn respects_delay(email: Contents, update: Update) -> Bool {
  if email.is_delay_notice_for(update.parcel) and update.state != :delayed {
    could_date(email.body.statements, update.state, update.time)
      or (update.state == :returned and could_date(email.body.statements, :delivered, update.time))
  }
}

// Rule 7: if the subject gives a parcel another state, it's delivered only if the email says when.
pub spec fn Contents.allows_delivery(self, parcel: Str, time: Moment) -> Bool {
  if gives_another_state(@subject, parcel)
      or (names_only_other_states(@subject) and @is_only_about(parcel)) {
    could_date_a_delivery(@subject, time) or could_date_a_delivery(@body.statements, time)
  }
}

// The subject gives this number, and either doesn't say "delivered" or says it only of others.
pub spec fn gives_another_state(subject: [Statement], parcel: Str) -> Bool {
  any own in subject {
    gives_number(own, parcel)
      and (names_only_other_states(subject)
        or (not own.statuses.is_empty() and every other in subject {
          if names(other, :delivered) {
            not other.numbers.is_empty() and not gives_number(other, parcel)
          }
        }))
  }
}

pub spec fn names_only_other_states(subject: [Statement]) -> Bool {
  (any statement in subject { not statement.statuses.is_empty() })
    and every statement in subject { not names(statement, :delivered) }
}

// Rule 5 is about such an email: it has one parcel, and its subject's only state is delayed.
pub spec fn Contents.is_delay_notice_for(self, parcel: Str) -> Bool {
  names_only_a_delay(@subject) and @is_only_about(parcel)
}

pub spec fn names_only_a_delay(subject: [Statement]) -> Bool {
  (any statement in subject { not statement.statuses.is_empty() }) and every statement in subject {
    every status in statement.statuses { status.state == :delayed }
  }
}

// Rule 4 is about such an email. In one about several parcels, the denial must have the number.
pub spec fn Contents.denies_its_subject(self, parcel: Str) -> Bool {
  (@body.retracted.by_denial.numbers.has(parcel)
      or (@body.retracted.by_denial.has_unnamed and @is_only_about(parcel)))
    and any statement in @subject {
      names(statement, :delivered)
        and (statement.numbers.is_empty() or gives_number(statement, parcel))
    }
}

// Rule 4 is about such an email. In one about several parcels, the sentence must have the number.
pub spec fn Contents.tells_of_delivery_back(self, parcel: Str) -> Bool {
  has_no_loose_forecast(@subject + @body.statements)
    and any statement in @subject + @body.statements {
      statement.statuses.any(status => is_back(status))
        and (gives_number(statement, parcel) or @is_only_about(parcel))
    }
}

pub spec fn Contents.announces_return_among_several(self) -> Bool {
  @subject.any(statement => names(statement, :returned))
    and any statement in @subject + @body.statements {
      any number in statement.numbers { not @is_only_about(number) }
    }
}

// A subject that announces a return is taken to mean a delivery back.
pub spec fn marks_its_returns(subject: [Statement]) -> Bool {
  every statement in subject {
    every status in statement.statuses { status.is_delivery_back == (status.state == :returned) }
  }
}

pub spec fn Contents.is_only_about(self, parcel: Str) -> Bool {
  every statement in @subject + @body.statements {
    every number in statement.numbers { number == parcel }
  }
}

pub spec fn gives_number(statement: Statement, parcel: Str) -> Bool {
  any number in statement.numbers { number == parcel }
}

spec fn names(statement: Statement, state: State) -> Bool {
  any status in statement.statuses { status.state == state }
}
