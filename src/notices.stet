// Tells a crew's leader when someone else has stopped their booking, checked its crew in or out,
// added latecomers to it, or removed it with its tomb.
import server/backend { Tx, User }
import server/private_rows { Private }
import ../share/direction { isolated }
import ../share/site_time { SiteTime, hours_of }
import ../share/work { Booking }
import ./access
import ./account
import ./calendar { BookingKey }
import ./state { State }

pub data Notice { key id: Text, text: Text }

export query mine(user: User, db: State) -> List<Notice> {
  claim if succeeds {
    every it in result { db.notices.row((user.id, it.id))?.owner == user.id }
  }

  var notices = List<Notice>()
  for row in db.notices.all().under(user.id) {
    stored = row.value()
    if access.own(user, stored) is some(notice) {
      notices.push(Notice { id: row.key().1, text: notice.text })
    }
  }

  notices
}

export mutation dismiss(edit db: State, edit tx: Tx, id: Text) {
  db.notices.remove((tx.user_id, id))
}

// `deed` is what was done to the booking, such as "canceled".
pub fn tell_leader(edit db: State, edit tx: Tx, key: BookingKey, booking: Booking, deed: Str) {
  Booking { leader_id, work, .. } = booking
  if leader_id == tx.user_id { return }
  (doer, tomb) = (account.name_of(db, tx.user_id), access.tomb(db, key.tomb_id))
  when: Text = "{SiteTime(tx.now).name_day(key.date)}, {hours_of(work)}"
  text: Text = "{isolated(doer)} {deed} your booking “{isolated(work.purpose)}” in {isolated(tomb.name)} ({when})."
  tell(edit db, edit tx, leader_id, text)
}

// `losers` has a leader's id once for each booking that they lose, and each gets one notice.
pub fn tell_of_removal(edit db: State, edit tx: Tx, tomb_name: Str, losers: [Text]) {
  claim every id: Text {
    gained(old db, db, id) == (if losers.has(id) { 1 } else { 0 })
  }

  claim only_files_more(old db, db)

  (doer, tomb) = (isolated(account.name_of(db, tx.user_id)), isolated(tomb_name))
  readers = Set.of(losers)
  for leader_id in readers {
    invariant every id: Text {
      gained(old db, db, id) == (if losers.has(id) and not _rest.has(id) { 1 } else { 0 })
    }

    invariant only_files_more(old db, db)

    lost = losers.count(it => it == leader_id).with_noun("booking", "bookings")
    tell(edit db, edit tx, leader_id, "{doer} removed {tomb}, and with it {lost} of yours.")
  }
}

fn tell(edit db: State, edit tx: Tx, reader_id: Str, text: Text) {
  db.notices.insert((reader_id, tx.new_id()), Private(reader_id, state.Notice { text }))
}

// How many more notices this person has.
spec fn gained(before: State, after: State, reader_id: Text) -> Int {
  after.notices.count_in(:under(reader_id)) - before.notices.count_in(:under(reader_id))
}

// Every notice is as it was, and each new one is filed under its reader.
spec fn only_files_more(before: State, after: State) -> Bool {
  every key: (Text, Text) {
    identical(after.notices.row(key), before.notices.row(key))
      or (before.notices.row(key) is none and after.notices.row(key)?.owner == key.0)
  }
}
