import zone { Zone }

// Reads a time that the owner wrote, such as 2027-01-07T08:00. A day alone means its start.
pub fn parse(text: Str, local: Zone) -> Moment? {
  settled((try zone.parse_iso8601(text)).moment_in(local))
}

// Settles a local time that's near a change of the clocks. One that happened twice is taken as the
// first, and one that was skipped is read on a clock that nobody had put forward yet.
pub fn settled(result: zone.LocalResult) -> Moment {
  match result {
    :unique(moment) | :ambiguous(moment, _) | :skipped(_, moment) => moment
  }
}
