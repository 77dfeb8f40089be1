// Dates and times as they are at the excavation, wherever the server or the reader is.
import time { Date }
import tzdata
import zone { Zone }
import ./work { Minute, Work, minutes_per_day }

const egypt = tzdata.load("Africa/Cairo") else panic("the database has Egypt's zone")

// The day of rest, as `Date.weekday` counts.
pub const friday = 5

pub data SiteTime { date: Date, minute: Minute }

// When the clocks go back, this stands still until they've caught up. Otherwise work that's over
// would become upcoming again, and time that a crew had spent inside could be booked by another.
pub fn SiteTime.new(moment: Moment) -> SiteTime {
  var local = egypt.to_local(moment)
  if egypt.to_moment(local) is :ambiguous(first, second) and moment >= second {
    going_back = egypt.next_change(first) else panic("the clocks change between the two")
    local = egypt.to_local(going_back - 1m)
  }

  SiteTime { date: local.date, minute: local.time.hour * 60 + local.time.minute }
}

// The start of the minute that this moment is in.
pub fn whole_minute(moment: Moment) -> Moment {
  Moment.checked_from_ms(moment.ms() / 60_000 * 60_000) else panic("it has only just gone by")
}

// How much of a day has gone by.
pub fn SiteTime.elapsed(self, date: Date) -> Minute {
  if date < @date { minutes_per_day } else if date == @date { @minute } else { 0 }
}

pub type Stage = upcoming | under_way | finished

// Work counts as upcoming through its first minute, so a booking for now can be taken back.
pub fn SiteTime.stage(self, date: Date, work: Work) -> Stage {
  elapsed = @elapsed(date)
  if work.to <= elapsed { :finished } else if work.from < elapsed { :under_way } else { :upcoming }
}

// How long work really lasts, which isn't what a watch says if the clocks change in the course of
// it.
pub fn minutes_inside(date: Date, work: Work) -> Int {
  minutes_between(first_reaches(date, work.from), first_reaches(date, work.to))
}

pub fn minutes_between(from: Moment, to: Moment) -> Int { (to - from).ms() / 60_000 }

// How long ago this work's time really ran out, or 0 if it hasn't.
pub fn minutes_past_end(date: Date, work: Work, moment: Moment) -> Int {
  if SiteTime(moment).stage(date, work) is not :finished { return 0 }
  minutes_between(first_reaches(date, work.to), moment)
}

fn first_reaches(date: Date, minute: Minute) -> Moment {
  wall = Zone.new_utc().to_local(date.start_of_day() + 1m * minute)
  match egypt.to_moment(wall) {
    :unique(moment) | :ambiguous(moment, _) => moment
    :skipped(earlier, _) => egypt.next_change(earlier) else panic("the clocks change after it")
  }
}

// An excavation's week begins after the day of rest. It's short only at the calendar's very ends.
pub fn week_of(date: Date) -> List<Date> {
  days_gone = (date.weekday() - friday - 1).floor_mod(7)
  List.filled_by(7, i => date.plus_days(i - days_gone)).filter_map(day => day)
}

pub fn clock(minute: Int) -> Text { "{(minute / 60).zero_pad(2)}:{(minute % 60).zero_pad(2)}" }

pub fn hours_of(work: Work) -> Text { "{clock(work.from)}–{clock(work.to)}" }

pub fn short_date(date: Date) -> Text { zone.format("%a %-d %b", date.start_of_day()) }

// For a date that stands alone, which needs its year unless that's this one.
pub fn SiteTime.name_day(self, date: Date) -> Text {
  if date.year == @date.year { short_date(date) } else { "{short_date(date)} {date.year}" }
}

pub fn long_date(date: Date) -> Text { zone.format("%A %-d %B %Y", date.start_of_day()) }

// The code and the rules about the past both lean on `elapsed`, so this says what it counts.
pub proof fn elapsed_counts_what_is_past(now: SiteTime, date: Date, minute: Int) {
  require 0 <= minute < minutes_per_day
  claim (minute < now.elapsed(date))
    == (date < now.date or (date == now.date and minute < now.minute))
}
