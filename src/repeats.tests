import test_tabs { css }
import server/scenarios { wait }
import ../share/schedule { crew }
import ../share/site_time { march }
import ./bookings
import ./main { play }
import ./mission { small_dig }
import ./people { invited_member }
import ./requests { days_after }
import ./screens { open_booking }

with scenarios, test_tabs

test "a leader repeats work on each day where it fits, and sees what prevents the others" {
  play(() => {
    (dig, ann) = (small_dig(), invited_member("ann"))
    key = dig.book(ann, march(2), crew(3, "crypt", 8, 10))
    _ = dig.book(dig.director, march(4), crew(2, "shaft", 9, 11))
    tab = open_booking(ann, key)
    tab.click("Repeat")
    expect tab.is_disabled("Thu 4 Mar") and tab.has_text(css(".opening small"), "Shaft allows 4")
    tab.click("Tick all but Fridays")
    tab.click("Sat 6 Mar")
    tab.click("Fri 12 Mar")
    tab.click("Book 11 days")
    booked = march(1)
      .through(march(20))
      .filter(date => dig.listed(date) == ["ann: 3 in Crypt, 08:00–10:00"])
    expect booked.map(date => Int(date.day)) == [2, 3, 7, 8, 9, 10, 11, 12, 13, 14, 15, 16]
  })
}

test "one day that doesn't fit, has come or is named twice stops them all" {
  play(() => {
    (dig, ann) = (small_dig(), invited_member("ann"))
    work = dig.placed(crew(2, "crypt", 14, 16))
    key = dig.book(ann, march(2), work)
    _ = dig.book(dig.director, march(4), crew(1, "hall", 15, 17, blocks: true))
    refusals = [
      (4, "Nothing was booked, because of Thu 4 Mar. Hall is blocked"),
      (3, "Nothing was booked, because of Wed 3 Mar. You've already booked this."),
      (1, "Work can be repeated only on the days after today."),
    ]

    for (day, refusal) in refusals {
      expect ann.send(Server.repeats.repeat(key, Seen.of(work), [march(3), march(day)])) fails e
        and e.message.starts_with(refusal)
    }

    expect dig.director.send(Server.repeats.repeat(key, Seen.of(work), [march(3)])) fails e
      and e.kind is :forbidden
    expect dig.listed(march(3)).is_empty()
  })
}

test "work that's long over is offered from tomorrow" {
  play(() => {
    (dig, ann) = (small_dig(), invited_member("ann"))
    key = dig.book(ann, march(1), crew(2, "crypt", 14, 16))
    wait(48h)
    expect ann.send(Server.repeats.openings(key)).map(it => it.date) == march(4).through(march(17))
  })
}

test "a ticked day that someone else takes loses its tick, and the rest are booked" {
  play(() => {
    (dig, ann) = (small_dig(), invited_member("ann"))
    tab = open_booking(ann, dig.book(ann, march(2), crew(3, "crypt", 8, 10)))
    for label in ["Repeat", "Wed 3 Mar", "Thu 4 Mar"] { tab.click(label) }
    _ = dig.book(dig.director, march(3), crew(2, "shaft", 9, 11))
    wait(15s)
    tab.click("Book 1 day")
    expect dig.listed(march(4)) == ["ann: 3 in Crypt, 08:00–10:00"]
  })
}

test "work isn't repeated from a screen that's out of date" {
  play(() => {
    (dig, ann) = (small_dig(), invited_member("ann"))
    (saved, shown) = (crew(2, "crypt", 8, 10), dig.placed(crew(1, "crypt", 8, 10)))
    repeating = Server.repeats.repeat(dig.book(ann, march(2), saved), Seen.of(shown), [march(3)])
    expect ann.send(repeating) fails e and e.code == "changed_elsewhere"
  })
}

test "a leader can book eight crews a day for 250 days, but no more than 2,000 in all" {
  set_time_limit(2m)
  play(() => {
    (dig, ann) = (small_dig(), invited_member("ann"))
    for hour in 12..20 {
      work = dig.placed(crew(2, "crypt", hour, hour + 1))
      key = dig.book(ann, march(1), work)
      for dates in march(2).through(days_after(march(1), 249)).chunks(14) {
        ann.send(Server.repeats.repeat(key, Seen.of(work), dates.list()))
      }
    }

    (work, refusal) = (dig.placed(crew(1, "annex", 8, 9)), "One person can lead at most 2,000")
    expect dig.book(ann, march(2), work) fails e and e.message.starts_with(refusal)
    expect dig.book(dig.director, march(2), work) succeeds

    // Eight of hers are now in the past, which leaves room for eight more.
    wait(24h)
    key = dig.book(ann, march(3), work)
    repeating = Server.repeats.repeat(key, Seen.of(work), march(4).through(march(11)))
    expect ann.send(repeating) fails e and e.message.starts_with(refusal)
    ann.send(Server.repeats.repeat(key, Seen.of(work), march(4).through(march(10))))
    ann.send(Server.bookings.cancel(key, Seen.of(work)))
    expect dig.book(ann, march(3), work) succeeds
  })
}
