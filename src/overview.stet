// What the first screen shows: today in every tomb, and the reader's own work.
import server/backend { Now, User }
import ../share/site_time { SiteTime }
import ./access
import ./calendar { Day, Entry }
import ./state { State }

pub data TombToday { key id: Text, name: Text, day: Day }

export query tombs_today(user: User, now: Now, db: State) -> List<TombToday> {
  db.tombs.all().keys().map(id => TombToday {
    id,
    name: access.tomb(db, id).name,
    day: calendar.day_for(user, db, id, SiteTime(now).date),
  })
}

pub data OwnEntry { tomb_name: Text, entry: Entry }

// The reader's bookings that aren't over yet, soonest first.
export query my_work(user: User, now: Now, db: State) -> List<OwnEntry> {
  site_time = SiteTime(now)
  var found = List<OwnEntry>()
  for tomb in db.tombs.all() {
    (tomb_id, tomb_name) = (tomb.key(), tomb.value().name)
    for row in db.days.all().under(tomb_id).from((tomb_id, site_time.date)) {
      (date, day) = (row.key().1, row.value())
      for booking in day.bookings {
        is_over = site_time.stage(date, booking.work) is :finished
        if booking.leader_id != user.id or is_over { continue }
        entry = calendar.entry_for(user, db, tomb_id, date, day.plan, booking)
        found.push(OwnEntry { tomb_name, entry })
      }
    }
  }

  found.sorted_by(it => (it.entry.key.date, it.entry.work.from))
}
