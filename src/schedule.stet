// When an audit runs.
import ./sizes { PeriodSeconds }

// A sum of times stops at the last Moment, so there'd be no next run near that.
const year_10000 = Moment.from_seconds(253_402_300_800)

// Returns the first time after `now` that's a whole number of periods after `due`. So a late run
// doesn't shift the schedule, and the times that an outage missed are skipped.
pub fn next_run(due: Moment, period_seconds: PeriodSeconds, now: Moment) -> Moment {
  require due <= now < year_10000
  claim now < result and (result - now).micros() <= period_seconds * 1_000_000
  claim (result - due).micros() % (period_seconds * 1_000_000) == 0

  periods = (now - due).seconds() / period_seconds + 1
  due + Duration.from_seconds(periods * period_seconds)
}

test "the next run keeps to the schedule, however late this one is" {
  due = Moment.from_seconds(1_800_000_000)
  expect next_run(due, 600, due) == due + 10m
  expect next_run(due, 600, due + 10m - 1us) == due + 10m
  expect next_run(due, 600, due + 10m) == due + 20m
  expect next_run(due, 600, due + 1005m) == due + 1010m
}
