fn hour(count: Int) -> Moment { Moment.epoch() + 1h * count }

// Adds the reports as if each came in an email of its own, in this order.
fn timeline_of(reports: [(Int, State)]) -> Timeline {
  var timeline = Timeline.new()
  for index, (at, state) in reports {
    timeline.add(Event { time: hour(at), state, email: index + 1 })
  }

  timeline
}

fn Timeline.emails(self) -> List<Int> { @events.map(event => event.email) }

test "an older event that arrives late is placed at its time" {
  expect timeline_of([(1, :accepted), (9, :delivered), (5, :in_transit)]).emails() == [1, 3, 2]
}

test "ties keep the order of the mailbox, whatever their states" {
  expect timeline_of([(5, :delivered), (5, :accepted), (5, :in_transit)]).emails() == [1, 2, 3]
}

test "the same state and time are recorded once, from the first email" {
  reports: List<(Int, State)> = [
    (5, :in_transit),
    (5, :delayed),
    (5, :in_transit),
    (6, :in_transit),
  ]
  expect timeline_of(reports).emails() == [1, 2, 4]
}

// There are few hours, so that ties and repeats are common.
type Hour = Int where 0 <= it <= 4

test "a timeline is the first report of each event, hour by hour" (reports: List<(Hour, State)>) {
  var expected = List<Int>()
  for at in 0..=4 {
    for index, report in reports {
      if report.0 == at and reports.find(report) == index { expected.push(index + 1) }
    }
  }

  expect timeline_of(reports.map(((at, state)) => (Int(at), state))).emails() == expected
}
