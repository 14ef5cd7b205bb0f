import zone

// Settles a local time that's near a change of the clocks. One that happened twice is taken as the
// first, and one that was skipped is read on a clock that nobody had put forward yet.
pub fn settled(result: zone.LocalResult) -> Moment {
  match result {
    :unique(moment) | :ambiguous(moment, _) | :skipped(_, moment) => moment
  }
}
