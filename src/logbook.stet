// The record of a tomb's finished work, for the season's report.
import fields
import json { Json }
import time { Date }
import server/backend { Now, User }
import ../share/check_ins { Visit }
import ../share/person_hours { person_minutes }
import ../share/site_time { SiteTime, hours_of, minutes_inside }
import ./access
import ./account
import ./calendar { BookingKey }
import ./presence
import ./state { State }

const usual_days = 90

// Latecomers who went in together, and the name of whoever recorded it.
pub data Joined { heads: Int, at: Moment, by_whom: Text }

// One booking, with its space named as it was on the day. The optional fields are none if its crew
// never checked in.
pub data Line {
  key id: Text,
  date: Date,
  hours: Text,
  space: Text,
  purpose: Text,
  trade: Text,
  leader: Text,
  crew: Int,
  blocks: Bool,
  person_minutes: Int,
  is_checked_in: Bool = false,
  first_heads: Int? = none,
  entered: Moment? = none,
  entered_by: Text? = none,
  left: Moment? = none,
  left_by: Text? = none,
  minutes_overdue: Int? = none,
  joined_later: List<Joined> = [],
}

// Open tabs and the table's columns know the head count as "heads".
pub Line is Json { first_heads as "heads" }
pub Line is fields.Fields { first_heads as "heads" }

// `lines` has the work from the day `first` through the day `last`, oldest first.
pub data Logbook { first: Date, last: Date, lines: List<Line> }

export query of_tomb(
  _user: User,
  now: Now,
  db: State,
  tomb_id: Text,
  from: Date?,
  to: Date?,
) -> Logbook {
  _ = access.tomb(db, tomb_id)
  site_time = SiteTime(now)
  last = to else site_time.date
  first = from else (last.plus_days(-usual_days) else last)
  var lines = List<Line>()
  for row in db.days.all().from((tomb_id, first)).through((tomb_id, last)) {
    (date, day) = (row.key().1, row.value())
    for booking in day.bookings.sorted_by(it => it.work.from) {
      work = booking.work
      attendance = presence.attendance(db, BookingKey { tomb_id, date, id: booking.id })
      if attendance is :checked_in(_) or attendance.stage(date, work, site_time) is not :finished {
        continue
      }

      booked = Line {
        id: booking.id,
        date,
        hours: hours_of(work),
        space: day.plan.name_of(work.space_id),
        purpose: work.purpose,
        trade: work.trade.label,
        leader: account.name_of(db, booking.leader_id),
        crew: work.crew,
        blocks: work.blocks,
        person_minutes: work.crew * minutes_inside(date, work),
      }

      visit = db.visits.get((tomb_id, date, booking.id))
      lines.push(if visit is some(it) { as_recorded(db, booked, it) } else { booked })
    }
  }

  Logbook { first, last, lines }
}

fn as_recorded(db: State, booked: Line, visit: Visit) -> Line {
  (entered, left) = (visit.check_in.entered, visit.left)
  Line {
    ..booked,
    person_minutes: person_minutes(visit),
    is_checked_in: true,
    first_heads: Int(visit.check_in.first_heads),
    entered: entered.at,
    entered_by: account.name_of(db, entered.by_id),
    left: left.at,
    left_by: account.name_of(db, left.by_id),
    minutes_overdue: visit.minutes_overdue,
    joined_later: visit.check_in.additions.map(it => Joined {
      heads: it.heads,
      at: it.entered.at,
      by_whom: account.name_of(db, it.entered.by_id),
    }),
  }
}
