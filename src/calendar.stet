// What the page reads of the calendar.
import time { Date }
import server/backend { Now, User }
import ../share/attendance { Attendance, Present }
import ../share/history { FormerSpace, space_at }
import ../share/plan { Plan }
import ../share/schedule { Schedule }
import ../share/site_time { SiteTime }
import ../share/work { Booking, Work }
import ./access
import ./account
import ./days
import ./presence
import ./state { State }
import ./validity { space_shown }

// This is in whole minutes, so that a page that follows it is sent a new one only once a minute.
export query server_time(_user: User, now: Now) -> Moment { site_time.whole_minute(now) }

// Where a booking is saved.
pub data BookingKey { tomb_id: Text, date: Date, id: Text }

// A booking as it's listed.
pub data Entry {
  key: BookingKey,
  work: Work,
  space_name: Text,
  leader: Text,
  attendance: Attendance,
  may_change: Bool,
  may_repeat: Bool,
  may_stop: Bool,
  may_check: Bool,
}

// `entries` has the schedule's bookings, earliest first. The schedule has the day's latest plan,
// and `formers` has what that day's changes replaced.
pub data BookedDay {
  date: Date,
  schedule: Schedule,
  formers: List<FormerSpace> = [],
  entries: List<Entry>,
}

// A `BookedDay` for the day's own screen, which also needs the crews that are checked in now,
// whichever day they booked.
pub data Day {
  date: Date,
  schedule: Schedule,
  formers: List<FormerSpace>,
  entries: List<Entry>,
  inside: List<Present>,
}

// With no date, this is today.
export query day(user: User, now: Now, db: State, tomb_id: Text, date: Date?) -> Day {
  asked = date else SiteTime(now).date
  BookedDay { schedule, formers, entries, .. } = take booked_day(user, db, tomb_id, asked)
  Day { date: asked, schedule, formers, entries, inside: presence.present(db, tomb_id) }
}

// `date` is the day that was asked for, and `days` has its week, from Saturday to Friday.
pub data Week { date: Date, days: List<BookedDay> }

export query week(user: User, now: Now, db: State, tomb_id: Text, date: Date?) -> Week {
  asked = date else SiteTime(now).date
  Week { date: asked, days: site_time.week_of(asked).map(it => booked_day(user, db, tomb_id, it)) }
}

pub fn booked_day(user: User, db: State, tomb_id: Str, date: Date) -> BookedDay {
  claim if succeeds {
    every id: Text {
      every minute: Int {
        space_at(result.schedule.plan, result.formers, id, minute)
          == space_shown(db, tomb_id, id, date, minute)
      }
    }
  }

  tomb = access.tomb(db, tomb_id)
  schedule = days.as_shown(db, tomb_id, tomb, date)
  entries = schedule.bookings.map(it => entry_for(user, db, tomb_id, date, schedule.plan, it))
  BookedDay {
    date,
    schedule,
    formers: tomb.formers.filter(it => it.date == date),
    entries: entries.sorted_by(entry => (entry.work.from, entry.key.id[..])),
  }
}

pub fn entry_for(
  user: User,
  db: State,
  tomb_id: Str,
  date: Date,
  plan: Plan,
  booking: Booking,
) -> Entry {
  key = BookingKey { tomb_id, date, id: booking.id }
  Entry {
    key,
    work: booking.work,
    space_name: plan.name_of(booking.work.space_id),
    leader: account.name_of(db, booking.leader_id),
    attendance: presence.attendance(db, key),
    may_change: access.booking_refusal(user.id, user.role, booking, :change) is none,
    may_repeat: access.booking_refusal(user.id, user.role, booking, :repeat) is none,
    may_stop: access.booking_refusal(user.id, user.role, booking, :stop) is none,
    may_check: access.booking_refusal(user.id, user.role, booking, :check) is none,
  }
}
