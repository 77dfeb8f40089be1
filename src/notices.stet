// Tells a crew's leader when someone else has stopped their booking.
import server/backend { Tx, User }
import server/private_rows { Private }
import ../share/site_time { SiteTime, hours_of }
import ../share/work { Booking }
import ./access
import ./account
import ./calendar { BookingKey }
import ./state { State }

pub data Notice { key id: Text, text: Text }

export query mine(user: User, db: State) -> List<Notice> {
  claim if succeeds {
    every it in result { db.notices.row((user.id, it.id))?.owner == user.id }
  }

  var notices = List<Notice>()
  for row in db.notices.all().under(user.id) {
    stored = row.value()
    if access.own(user, stored) is some(notice) {
      notices.push(Notice { id: row.key().1, text: notice.text })
    }
  }

  notices
}

export mutation dismiss(edit db: State, edit tx: Tx, id: Text) {
  db.notices.remove((tx.user_id, id))
}

// `deed` is what was done to the booking, such as "canceled".
pub fn tell_leader(edit db: State, edit tx: Tx, key: BookingKey, booking: Booking, deed: Str) {
  Booking { leader_id, work, .. } = booking
  if leader_id == tx.user_id { return }
  (doer, tomb) = (account.name_of(db, tx.user_id), access.tomb(db, key.tomb_id))
  when: Text = "{SiteTime(tx.now).name_day(key.date)}, {hours_of(work)}"
  text: Text = "{doer} {deed} your booking “{work.purpose}” in {tomb.name} ({when})."
  db.notices.insert((leader_id, tx.new_id()), Private(leader_id, state.Notice { text }))
}
