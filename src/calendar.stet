// What the page reads of the calendar.
import time { Date }
import server/backend { User }
import ../share/schedule { Schedule }
import ../share/work { Work }
import ./account
import ./days
import ./state { State }

// Where a booking is saved.
pub data BookingKey { tomb_id: Text, date: Date, id: Text }

// A booking as it's listed.
pub data Entry { key: BookingKey, work: Work, space_name: Text, leader: Text }

// `entries` has the schedule's bookings, earliest first.
pub data Day { date: Date, schedule: Schedule, entries: List<Entry> }

export query day(_user: User, db: State, tomb_id: Text, date: Date) -> Day {
  schedule = days.schedule(db, tomb_id, date)
  entries = schedule.bookings.map(booking => Entry {
    key: BookingKey { tomb_id, date, id: booking.id },
    work: booking.work,
    space_name: schedule.plan.name_of(booking.work.space_id),
    leader: account.name_of(db, booking.leader_id),
  })

  Day { date, schedule, entries: entries.sorted_by(entry => (entry.work.from, entry.key.id[..])) }
}
