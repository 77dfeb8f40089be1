import calls { Edit, Seen }
import server/access_test { Customer }
import server/scenarios { TestClient, anonymous, wait }
import server/two_worlds
import ../share/plan { Space }
import ../share/schedule { crew }
import ../share/site_time { march }
import ../share/work { Trade, Work }
import ./account { signed_in }
import ./bookings
import ./calendar { BookingKey, Entry }
import ./crews
import ./logbook
import ./main { play }
import ./mission { small_dig }
import ./overview
import ./people { invited, invited_member }
import ./plans
import ./repeats
import ./sample
import ./tombs

// The mission shares one calendar, so this checks the roles: it calls every export as someone who
// has signed out, someone who has been disabled, a member and a deputy.
test "each route refuses those whom it isn't for" with scenarios {
  set_time_limit(5m)
  access_test.run(play, set_up_users, [:shared("/*")])
}

test "a leader who has been disabled can't end or repeat their work" with scenarios {
  play(() => {
    (dig, (ann, ann_id)) = (small_dig(), invited("ann"))
    work = dig.placed(crew(1, "hall", 11, 12))
    key = dig.book(ann, march(1), work)
    wait(5m)
    dig.director.send(Server.people.set_disabled(ann_id, true))
    for caller in [ann, anonymous()] {
      expect caller.send(Server.bookings.end_now(key, Seen.of(work))) fails e
        and e.kind is :signed_out
      expect caller.send(Server.repeats.repeat(key, Seen.of(work), [march(2)])) fails e
        and e.kind is :signed_out
    }

    expect dig.listed(march(1)) == ["ann: 1 in Hall, 11:00–12:00"]
  })
}

// The first test lets a `:shared` route send anything. This one plays a scene twice, changing only
// a secret, and fails if any route then sends an outsider something different.
test "only staff can tell what a member's email address is" with scenarios {
  set_time_limit(5m)
  two_worlds.run(play, worlds => {
    (admin, (bo, _)) = (signed_in("admin"), invited("bo"))
    _ = worlds.secretly_either(
      owner: admin,
      outsiders: [bo, anonymous()],
      () => admin.post_call(Server.people.invite("Ann", "ann@example.com", :member)),
      () => admin.post_call(Server.people.invite("Ann", "amy@example.com", :member)),
    )

    // The test can't make up arguments for these.
    (key, work) = (BookingKey { tomb_id: "a", date: march(2), id: "b" }, crew(1, "hall", 8, 9))
    for outsider in [bo, anonymous()] {
      _ = outsider.post_call(Server.repeats.openings(key))
      _ = outsider.post_call(Server.repeats.repeat(key, Seen.of(work), [march(3)]))
    }
  })
}

// Everyone sees that the booking has gone, but only its leader is told who canceled it.
test "not even a director can tell what someone's notice says" with scenarios {
  set_time_limit(5m)
  two_worlds.run(play, worlds => {
    (dig, ann, bo) = (small_dig(), invited_member("ann"), invited_member("bo"))
    ((dee, _), (eve, _)) = (invited("dee", :deputy), invited("eve", :deputy))
    work = dig.placed(crew(1, "hall", 8, 9))
    key = dig.book(ann, march(2), work)
    _ = worlds.secretly_either(
      owner: ann,
      outsiders: [bo, dig.director, anonymous()],
      () => dee.post_call(Server.bookings.cancel(key, Seen.of(work))),
      () => eve.post_call(Server.bookings.cancel(key, Seen.of(work))),
    )

    // The test can't make up arguments for these.
    for outsider in [bo, dig.director, anonymous()] {
      _ = outsider.post_call(Server.repeats.openings(key))
      _ = outsider.post_call(Server.repeats.repeat(key, Seen.of(work), [march(3)]))
      _ = outsider.post_call(Server.sample.load())
    }
  })
}

// The scene about addresses has no bookings, so this one reads each list that names a crew's
// leader.
test "the calendar gives a leader's name, and not their address" with scenarios {
  play(() => {
    (dig, bo) = (small_dig(), invited_member("bo"))
    _ = dig.book(dig.director, march(1), crew(1, "hall", 11, 12))
    wait(1h)
    replies = [
      bo.post_call(Server.calendar.day(dig.tomb_id, none)),
      bo.post_call(Server.calendar.week(dig.tomb_id, none)),
      bo.post_call(Server.logbook.of_tomb(dig.tomb_id, none, none)),
      bo.post_call(Server.overview.tombs_today()),
    ]

    expect replies.all(reply => reply.contains("Director") and not reply.contains("@"))
  })
}

// List what a lower role may use after `except`, so that a route that's added later is refused too.
const only_for_directors = """
  /_calls/tombs/* /_calls/plans/* /_calls/sample/* /_calls/people/*
  except /_calls/tombs/one /_calls/tombs/others_bookings
  /_calls/people/list /_calls/people/invite /_calls/people/withdraw
  /_calls/people/set_disabled
  """

const only_for_the_mission = """
  /_calls/* except /_calls/account/join /_calls/account/sign_in /_calls/reset/* /_calls/session
  /_calls/sign_out
  """

// This is called for each of two users, on one server.
fn set_up_users(name: Str) -> Customer {
  (member, signed_out, director) =
    (invited_member(name), invited_member("old-{name}"), signed_in("admin"))
  expect signed_out.post("/_calls/sign_out", "").status() == 204
  ((deputy, _), (leaver, leaver_id)) =
    (invited("deputy-{name}", :deputy), invited("left-{name}", :deputy))
  director.send(Server.people.set_disabled(leaver_id, true))
  work_a_day(director, member, name)
  Customer {
    people: [member],
    staff: [director, copy deputy],
    staff_only: [
      "/_calls/people/*", "/_calls/plans/*", "/_calls/sample/*", "/_calls/tombs/add",
      "/_calls/tombs/rename", "/_calls/tombs/remove",
    ],
    refused: [
      (signed_out, only_for_the_mission),
      (leaver, only_for_the_mission),
      (deputy, only_for_directors),
    ],
  }
}

// The test can't make up a booking that's under way, so this shows it requests that work.
fn work_a_day(director: TestClient, leader: TestClient, name: Str) {
  tomb_id = director.send(Server.tombs.add("Tomb of {name}"))
  pit = Space { name: "Pit", kind: :shaft, entered_from: none, limit: 9 }
  asked = crew(1, director.send(Server.plans.add_space(tomb_id, pit)), 11, 12)
  _ = director.send(Server.plans.add_space(tomb_id, Space {
    ..pit,
    name: "Niche",
    entered_from: asked.space_id,
  }))

  _ = leader.send(Server.bookings.book(tomb_id, march(1), asked))
  Entry { key, work, .. } = leader.send(Server.calendar.day(tomb_id, none)).entries[0]
  var longer = copy work
  for trade in Trade.all {
    changed = Work { ..longer, to: longer.to + 15, trade }
    longer = leader.send(Server.bookings.change(key, Edit.of(longer, changed)))
  }

  leader.send(Server.repeats.repeat(key, Seen.of(longer), [march(2)]))
  leader.send(Server.repeats.repeat(key, Seen.of(longer), [march(3), march(4)]))
  wait(1m)
  leader.send(Server.bookings.end_now(key, Seen.of(longer)))

  pair = Work { ..asked, crew: 2 }
  again = BookingKey { ..key, id: leader.send(Server.bookings.book(tomb_id, march(1), pair)) }
  begun =
    leader.send(Server.overview.my_work()).first_where(it => it.entry.key == again)?.entry.work
  leader.send(Server.crews.check_in(again, Seen.of(begun else panic("it's booked")), 1))
  leader.send(Server.crews.add_people(again, 1))
  leader.send(Server.crews.check_out(again))
}
