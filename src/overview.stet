// What the first screen shows: today in every tomb, and the reader's own work. Every screen shows
// the crews that are overdue.
import json { Json }
import server/backend { Now, User }
import ../share/plan { Plan }
import ../share/site_time { SiteTime }
import ../share/work { Minute }
import ./access
import ./calendar { BookedDay, BookingKey, Entry }
import ./presence
import ./state { State }

// `checked_in` lists the bookings whose crews are inside, whichever day those are for.
pub data TombToday { key id: Text, name: Text, day: BookedDay, checked_in: List<Entry> }

pub TombToday is Json { checked_in as "inside" }  // its name in the reply

export query tombs_today(user: User, now: Now, db: State) -> List<TombToday> {
  db.tombs.all().keys().map(id => {
    tomb = access.tomb(db, id)
    TombToday {
      id,
      name: tomb.name,
      day: calendar.booked_day(user, db, id, SiteTime(now).date),
      checked_in: checked_in_entries(user, db, id, tomb.plan),
    }
  })
}

fn checked_in_entries(user: User, db: State, tomb_id: Str, plan: Plan) -> List<Entry> {
  presence.present(db, tomb_id)
    .map(it => calendar.entry_for(user, db, tomb_id, it.date, plan, it.booking))
}

// `due` is the end that it booked, on its key's date.
pub data Overdue {
  key: BookingKey,
  tomb_name: Text,
  space_name: Text,
  leader: Text,
  heads: Int,
  due: Minute,
}

export query overdue(_user: User, now: Now, db: State) -> List<Overdue> {
  db.inside.all().keys().flat_map(tomb_id => {
    tomb = access.tomb(db, tomb_id)
    presence.present(db, tomb_id).filter(it => it.is_overdue(SiteTime(now))).map(it => Overdue {
      key: BookingKey { tomb_id, date: it.date, id: it.booking.id },
      tomb_name: tomb.name,
      space_name: tomb.plan.name_of(it.booking.work.space_id),
      leader: it.leader,
      heads: it.heads,
      due: it.booking.work.to,
    })
  })
}

pub data OwnEntry { tomb_name: Text, entry: Entry }

// The reader's bookings that aren't over yet, soonest first. An overdue crew's isn't over.
export query my_work(user: User, now: Now, db: State) -> List<OwnEntry> {
  site_time = SiteTime(now)
  var found = List<OwnEntry>()
  for tomb in db.tombs.all() {
    (tomb_id, tomb_name) = (tomb.key(), tomb.value().name)
    for crew in presence.present(db, tomb_id) {
      if crew.booking.leader_id != user.id or not crew.is_overdue(site_time) { continue }
      entry = calendar.entry_for(user, db, tomb_id, crew.date, tomb.value().plan, crew.booking)
      found.push(OwnEntry { tomb_name, entry })
    }

    for row in db.days.all().under(tomb_id).from((tomb_id, site_time.date)) {
      (date, day) = (row.key().1, row.value())
      for booking in day.bookings {
        is_over = site_time.stage(date, booking.work) is :finished
        if booking.leader_id != user.id or is_over { continue }
        entry = calendar.entry_for(user, db, tomb_id, date, day.plan, booking)
        if entry.attendance is not :checked_out { found.push(OwnEntry { tomb_name, entry }) }
      }
    }
  }

  found.sorted_by(it => (it.entry.key.date, it.entry.work.from))
}
