// The clinic's calendar. Japan has no daylight saving time, so one offset serves all year.
import time

const utc_offset = 9h

// The number of midnights in Tokyo from one time to another.
pub fn days_between(since: Moment, until: Moment) -> Int {
  claim result == day_of(until) - day_of(since)

  day_number(until) - day_number(since)
}

// A day in Tokyo begins at 15:00 UTC.
pub spec fn day_of(at: Moment) -> Int { (at.seconds() - 15 * 3600).floor_div(24 * 3600) }

fn day_number(at: Moment) -> Int { (at.seconds() + utc_offset.seconds()).floor_div(86_400) }

// The last of so many days, counting the one that `start` is in.
pub fn last_day(start: Moment, days: Int) -> time.Date {
  time.date(start + utc_offset + 24h * (days - 1))
}

// The time on the clinic's clock, such as 2027-01-08 08:30.
pub fn format(at: Moment) -> Text {
  local = at + utc_offset
  clock = time.time_of_day(local)
  "{time.date(local)} {clock.hour.zero_pad(2)}:{clock.minute.zero_pad(2)}"
}

// The same, with its seconds if it has any, such as 2027-01-08 08:30:05.
pub fn format_exactly(at: Moment) -> Text {
  micros = at.micros().floor_mod(60_000_000)
  if micros == 0 { return format(at) }
  seconds = "{(micros / 1_000_000).zero_pad(2)}.{(micros % 1_000_000).zero_pad(6)}"
  "{format(at)}:{seconds.without_trailing_zeros()}"
}

expect "{last_day(Moment.epoch() + 15h - 1us, 1)}" == "1970-01-01"
expect "{last_day(Moment.epoch() + 15h, 31)}" == "1970-02-01"
expect format(Moment.epoch() + 15h + 5m) == "1970-01-02 00:05"
expect format_exactly(Moment.epoch() + 10m) == "1970-01-01 09:10"
expect format_exactly(Moment.epoch() + 10s) == "1970-01-01 09:00:10"
expect format_exactly(Moment.epoch() + 5s + 20us) == "1970-01-01 09:00:05.00002"
