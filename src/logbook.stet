// The record of a tomb's finished work, for the season's report.
import fields
import time { Date }
import server/backend { Now, User }
import ../share/site_time { SiteTime, hours_of, minutes_inside }
import ./access
import ./account
import ./state { State }

const usual_days = 90

// One booking, with its space named as it was on the day.
pub data Line {
  key id: Text,
  date: Date,
  hours: Text,
  space: Text,
  purpose: Text,
  trade: Text,
  leader: Text,
  crew: Int,
  blocks: Bool,
  person_minutes: Int,
}

pub Line is fields.Fields

// `lines` has the work from the day `first` through the day `last`, oldest first.
pub data Logbook { first: Date, last: Date, lines: List<Line> }

export query of_tomb(
  _user: User,
  now: Now,
  db: State,
  tomb_id: Text,
  from: Date?,
  to: Date?,
) -> Logbook {
  _ = access.tomb(db, tomb_id)
  site_time = SiteTime(now)
  last = to else site_time.date
  first = from else (last.plus_days(-usual_days) else last)
  var lines = List<Line>()
  for row in db.days.all().from((tomb_id, first)).through((tomb_id, last)) {
    (date, day) = (row.key().1, row.value())
    for booking in day.bookings.sorted_by(it => it.work.from) {
      work = booking.work
      if site_time.stage(date, work) is not :finished { continue }
      lines.push(Line {
        id: booking.id,
        date,
        hours: hours_of(work),
        space: day.plan.name_of(work.space_id),
        purpose: work.purpose,
        trade: work.trade.label,
        leader: account.name_of(db, booking.leader_id),
        crew: work.crew,
        blocks: work.blocks,
        person_minutes: work.crew * minutes_inside(date, work),
      })
    }
  }

  Logbook { first, last, lines }
}
