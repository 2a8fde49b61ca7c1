// The clinic's calendar. Japan has no daylight saving time, so one offset serves all year.

const utc_offset = 9h

// The number of midnights in Tokyo from one time to another.
pub fn days_between(since: Moment, until: Moment) -> Int {
  claim result == day_of(until) - day_of(since)

  day_number(until) - day_number(since)
}

// A day in Tokyo begins at 15:00 UTC.
pub spec fn day_of(at: Moment) -> Int { (at.seconds() - 15 * 3600).floor_div(24 * 3600) }

fn day_number(at: Moment) -> Int { (at.seconds() + utc_offset.seconds()).floor_div(86_400) }
