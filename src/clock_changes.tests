// Scenes in which the time jumps. In 2027 Egypt's clocks go forward from 00:00 to 01:00 on Friday
// 30 April, and back from 24:00 to 23:00 on Thursday 28 October.
import calls { Edit, Seen }
import test_tabs { css }
import server/scenarios { Reply, move_clock, wait }
import ../share/plan { Space }
import ../share/schedule { crew }
import ../share/site_time { clocks_go_back, clocks_go_forward, date_of, march }
import ../share/work { Work }
import ./bookings
import ./logbook
import ./main { play }
import ./plans
import ./repeats
import ./tombs
import ./mission { Dig, add_people, check_out, set_clock, small_dig }

with scenarios, test_tabs

fn logged_hours(dig: Dig) -> List<Text> {
  dig.director.send(Server.logbook.of_tomb(dig.tomb_id, none, none)).lines
    .map(line => "{line.hours}, {line.person_minutes / line.crew} minutes")
}

test "finished work doesn't come back when the clocks go back" {
  play(() => {
    set_clock(clocks_go_back - 1h)
    (dig, thursday) = (small_dig(), date_of("2027-10-28"))
    work = dig.placed(Work { ..crew(2, "crypt", 23, 24), from: 23 * 60 + 10, to: 23 * 60 + 40 })
    key = dig.book(dig.director, thursday, work)

    // A watch now shows 23:05 for the second time, and then 23:20.
    for later in [65m, 15m] {
      move_clock(later)
      expect dig.director.send(Server.bookings.cancel(key, Seen.of(work))) fails e
        and e.kind is :invalid
      expect dig.director.send(Server.bookings.end_now(key, Seen.of(work))) fails e
        and e.kind is :invalid
      expect dig.book(dig.director, thursday, Work { ..work, from: 23 * 60 + 30 }) fails e
        and e.message.starts_with("That time has passed.")
      expect logged_hours(dig) == ["23:10–23:40, 30 minutes"]
    }
  })
}

test "a crew that's booked until midnight is protected through the hour that comes twice" {
  play(() => {
    set_clock(clocks_go_back - 1h)
    (dig, thursday) = (small_dig(), date_of("2027-10-28"))
    _ = dig.book(dig.director, thursday, Work { ..crew(2, "crypt", 23, 24), from: 23 * 60 + 30 })
    move_clock(1h)

    // By the watch this is over before that crew goes in, but they've been inside for half an hour.
    blocker = Work { ..crew(1, "shaft", 23, 24, blocks: true), to: 23 * 60 + 30 }
    expect dig.book(dig.director, thursday, blocker) fails e and e.kind is :invalid
    move_clock(59m)
    expect logged_hours(dig).is_empty()
    move_clock(1m)
    expect logged_hours(dig) == ["23:30–24:00, 90 minutes"]
  })
}

test "a new plan still binds after the clocks go back" {
  play(() => {
    set_clock(clocks_go_back - 1h)
    (dig, thursday) = (small_dig(), date_of("2027-10-28"))
    work = dig.placed(Work { ..crew(2, "crypt", 23, 24), to: 23 * 60 + 20 })
    key = dig.book(dig.director, thursday, work)
    move_clock(50m)
    dig.alter("shaft", (edit space) => space.limit = 0)
    move_clock(20m)
    staying = Edit.of(work, Work { ..work, to: 23 * 60 + 45 })
    expect dig.director.send(Server.bookings.change(key, staying)) fails e and e.kind is :invalid
  })
}

test "the hour that's skipped when the clocks go forward has passed at once" {
  play(() => {
    set_clock(clocks_go_forward - 1m)
    (dig, friday) = (small_dig(), date_of("2027-04-30"))
    work = dig.placed(crew(2, "crypt", 0, 3))
    key = dig.book(dig.director, friday, work)
    wait(1m)
    expect dig.book(dig.director, friday, crew(1, "annex", 0, 2)) fails e
      and e.message == "That time has passed. In Egypt it's 01:00 on Fri 30 Apr."
    expect dig.book(dig.director, friday, crew(1, "hall", 1, 2, blocks: true)) fails e
      and e.message.contains("would shut in")
    wait(30m)
    dig.director.send(Server.bookings.end_now(key, Seen.of(work)))
    expect logged_hours(dig) == ["00:00–01:30, 30 minutes"]
  })
}

// The logbook's only line, as minutes inside and minutes overdue.
fn recorded_minutes(dig: Dig) -> (Int, Int?) {
  book = dig.director.send(Server.logbook.of_tomb(dig.tomb_id, none, none))
  [line] = book.lines else panic("there's just one")
  (line.person_minutes, line.minutes_overdue)
}

// It goes in at the first 23:00, and is out at the second 23:30.
test "a crew's minutes inside and overdue are real ones when the clocks go back" {
  (to, overdue) = each((23 * 60 + 45, 45), (24 * 60, 0))
  play(() => {
    set_clock(clocks_go_back - 1h)
    dig = small_dig()
    key = dig.book(dig.director, date_of("2027-10-28"), Work { ..crew(1, "crypt", 23, 24), to })
    dig.check_in(dig.director, key, 1)
    move_clock(90m)
    check_out(dig.director, key)
    expect recorded_minutes(dig) == (90, some(overdue))
  })
}

// Its new end of 23:59 first came 31 minutes earlier, but it was booked until 24:00.
test "a crew whose end is changed to now isn't made overdue by the hour that comes twice" {
  play(() => {
    set_clock(clocks_go_back - 1h)
    dig = small_dig()
    key = dig.book(dig.director, date_of("2027-10-28"), crew(1, "crypt", 23, 24))
    dig.check_in(dig.director, key, 1)
    move_clock(90m)
    dig.change(dig.director, key, (edit it) => it.to = 23 * 60 + 59)
    expect recorded_minutes(dig) == (90, some(0))
  })
}

test "a crew's minutes inside and overdue are real ones when the clocks go forward" {
  play(() => {
    set_clock(clocks_go_forward - 1h)
    dig = small_dig()
    key = dig.book(dig.director, date_of("2027-04-29"), crew(1, "crypt", 23, 24))
    dig.check_in(dig.director, key, 1)
    move_clock(90m)
    check_out(dig.director, key)
    expect recorded_minutes(dig) == (90, some(30))
  })
}

// One goes in at the first 23:00, another at the second 23:10, and they're out at the second 23:30.
test "a latecomer's minutes are real ones when the clocks go back" {
  play(() => {
    set_clock(clocks_go_back - 1h)
    dig = small_dig()
    key = dig.book(dig.director, date_of("2027-10-28"), crew(2, "crypt", 23, 24))
    dig.check_in(dig.director, key, 1)
    move_clock(70m)
    add_people(dig.director, key, 1)
    move_clock(20m)
    check_out(dig.director, key)
    expect recorded_minutes(dig) == (90 + 20, some(0))
  })
}

// ## When the server's own clock is set back
// A day's limits bind from the minute when its plan changed, which is then still to come.

test "a crew is never recorded as out before it went in" {
  play(() => {
    dig = small_dig()
    key = dig.book(dig.director, march(1), crew(1, "crypt", 11, 14))
    move_clock(2h)
    dig.check_in(dig.director, key, 1)
    move_clock(-1h)
    check_out(dig.director, key)
    expect recorded_minutes(dig) == (0, some(0))
  })
}

// The first goes in at 12:00 and the second at 13:00, and then it's 12:30, or the day before.
test "nobody is recorded as in, or as out, before those who had already gone in" {
  back = each(30m, 24h)
  play(() => {
    dig = small_dig()
    key = dig.book(dig.director, march(1), crew(3, "crypt", 11, 14))
    move_clock(1h)
    dig.check_in(dig.director, key, 1)
    move_clock(1h)
    add_people(dig.director, key, 1)
    move_clock(-back)
    add_people(dig.director, key, 1)
    check_out(dig.director, key)
    move_clock(back)
    expect recorded_minutes(dig) == (60, some(0))
  })
}

test "a crew can't stay on into minutes that no plan binds" {
  play(() => {
    dig = small_dig()
    work = dig.placed(crew(2, "crypt", 11, 12))
    key = dig.book(dig.director, march(1), work)
    _ = dig.book(dig.director, march(1), crew(1, "shaft", 12, 13, blocks: true))
    move_clock(3h)
    dig.alter("annex", (edit space) => space.limit = 4)
    move_clock(-150m)
    staying = Edit.of(work, Work { ..work, to: 13 * 60 })
    expect dig.director.send(Server.bookings.change(key, staying)) fails e and e.kind is :invalid
    dig.director.send(Server.bookings.end_now(key, Seen.of(work)))
  })
}

test "work can't be booked or repeated in minutes that no plan binds" {
  play(() => {
    dig = small_dig()
    work = dig.placed(crew(2, "crypt", 8, 10))
    key = dig.book(dig.director, march(3), work)
    _ = dig.book(dig.director, march(2), crew(1, "shaft", 8, 10, blocks: true))
    move_clock(24h)
    dig.alter("annex", (edit space) => space.limit = 4)
    move_clock(-24h)
    expect dig.book(dig.director, march(2), work) fails e and e.kind is :invalid
    expect dig.director.send(Server.repeats.repeat(key, Seen.of(work), [march(2)])) fails e
      and e.kind is :invalid
  })
}

const gone_back = "The server's clock has gone back to before a change to this tomb's plan, so this can't be saved yet. A director can put it right by saving any space."

test "a day that comes again with an old plan says so, until a director saves any space" {
  set_time_limit(2m)
  play(() => {
    dig = small_dig()
    _ = dig.book(dig.director, march(1), crew(2, "annex", 11, 12))
    move_clock(14h)
    dig.alter("annex", (edit space) => space.limit = 4)
    move_clock(-10h)
    expect dig.book(dig.director, march(1), crew(2, "annex", 16, 17)) fails e
      and e.message == gone_back
    tab = dig.director.open_tab("/tombs/{dig.tomb_id}/plan")
    for button in ["Hall, max 8", "Save"] { tab.click(button) }
    expect dig.book(dig.director, march(1), crew(2, "annex", 16, 17)) succeeds

    // The lower limit is in force from that save, and the morning keeps its own.
    tab.visit("/tombs/{dig.tomb_id}")
    for (minute, figure) in [(690, "2 of 5"), (885, "0 of 5"), (900, "0 of 4"), (960, "2 of 4")] {
      tab.type("Time of day", "{minute}")
      expect tab.is_visible("Annex, {figure}")
    }
  })
}

type Deed = book | book_an_empty_day | repeat | change | cancel | end | rename_the_tomb
type Replanning = lower | raise | move | add

fn replan(dig: Dig, how: Replanning) {
  match how {
    :lower => dig.alter("annex", (edit space) => space.limit = 4)
    :raise => dig.alter("annex", (edit space) => space.limit = 7)
    :move => dig.move_space("annex", beyond: "shaft")
    :add => {
      niche = Space { ..dig.space("annex"), name: "Niche" }
      _ = dig.director.send(Server.plans.add_space(dig.tomb_id, niche))
    }
  }
}

test "whatever is saved after the clock has gone back is refused plainly, and can be put right" {
  set_time_limit(2m)
  (deed, how) = (each(Deed.all), each(Replanning.all))
  play(() => {
    dig = small_dig()
    (early, late) = (dig.placed(crew(2, "annex", 11, 13)), dig.placed(crew(2, "annex", 16, 17)))
    (inside, to_come) =
      (dig.book(dig.director, march(1), early), dig.book(dig.director, march(1), late))

    // The plan changes at 18:00, and again on Thursday. Then it's 12:00 on Monday again.
    move_clock(7h)
    dig.alter("crypt", (edit space) => space.limit = 5)
    move_clock(72h)
    replan(dig, how)
    move_clock(-78h)
    for is_put_right in [false, true] {
      if is_put_right {
        dig.alter("hall", (edit _) => {})
      }

      reply: Reply = match deed {
        :book => dig.director.post_call(dig.request(march(1), late))
        :book_an_empty_day => dig.director.post_call(dig.request(march(2), late))
        :repeat => dig.director.post_call(Server.repeats.repeat(to_come, Seen.of(late), [march(3)]))
        :change => dig.director.post_call(Server.bookings.change(to_come, Edit.of(late, Work {
          ..late,
          crew: 1,
        })))
        :cancel => dig.director.post_call(Server.bookings.cancel(to_come, Seen.of(late)))
        :end => dig.director.post_call(Server.bookings.end_now(inside, Seen.of(early)))
        :rename_the_tomb =>
          dig.director.post_call(Server.tombs.rename(dig.tomb_id, Edit.of("TT 99", "Sennefer")))
      }

      if is_put_right {
        expect reply.status() < 300
      } else {
        expect reply.status() == 400 and reply.text_at("message").ends_with(gone_back)
      }
    }
  })
}

test "a day's only booking can be canceled though the day has an old plan" {
  play(() => {
    dig = small_dig()
    work = dig.placed(crew(2, "annex", 16, 17))
    key = dig.book(dig.director, march(1), work)
    move_clock(14h)
    dig.alter("annex", (edit space) => space.limit = 1)
    move_clock(-10h)
    dig.director.send(Server.bookings.cancel(key, Seen.of(work)))
    expect dig.listed(march(1)).is_empty()
  })
}

test "a day with no work takes none in the minutes before its plan changed" {
  play(() => {
    dig = small_dig()
    move_clock(3h)
    dig.alter("annex", (edit space) => space.limit = 7)
    move_clock(-2h)
    expect dig.book(dig.director, march(1), crew(7, "annex", 13, 15)) fails e
      and e.message == "That day's plan was changed at 14:00, so no work can be added before then."
    expect dig.book(dig.director, march(1), crew(7, "annex", 14, 15)) succeeds
  })
}

test "a tomb that was listed while the clock was ahead says why it has no spaces" {
  play(() => {
    move_clock(48h)
    dig = small_dig()
    move_clock(-48h)
    expect dig.director.open_tab("/tombs/{dig.tomb_id}").texts(css(".empty p")) == [gone_back]
  })
}
