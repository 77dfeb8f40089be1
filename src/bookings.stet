// Booking work. Mutations take effect one at a time, so of two requests that can't both be met,
// the second always finds the first in its way.
import calls
import time { Date }
import server/backend { Tx }
import ../share/schedule { Schedule }
import ../share/site_time { SiteTime, clock, short_date }
import ../share/work { Booking, Work }
import ./days
import ./state { State }

// Someone who books "now" takes a while to fill in the form.
const minutes_of_grace = 15

// Returns the new booking's id.
export mutation book(edit db: State, edit tx: Tx, tomb_id: Text, date: Date, work: Work) -> Text {
  day = days.schedule(db, tomb_id, date)
  timely = not_in_the_past(day, date, work, SiteTime(tx.now))
  booking = Booking { id: tx.new_id(), leader_id: tx.user_id, work: timely }
  days.save(edit db, tomb_id, date, days.admit(day, booking))
  booking.id
}

// Returns the work, starting now if its start has only just passed.
fn not_in_the_past(day: Schedule, date: Date, work: Work, now: SiteTime) -> Work {
  claim if succeeds {
    result.from >= now.elapsed(date) and result.from >= day.since
  }

  // `since` is later than now only if the clocks have gone back.
  from = max(work.from, max(now.elapsed(date), day.since))
  if from >= work.to or from - work.from > minutes_of_grace {
    fail calls.invalid(
      "That time has passed. In Egypt it's {clock(now.minute)} on {short_date(now.date)}."
    )
  }

  Work { ..work, from }
}
