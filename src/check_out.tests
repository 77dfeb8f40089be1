import calls { Edit, Seen }
import server/scenarios { move_clock, wait }
import ../share/schedule { crew }
import ../share/site_time { march }
import ./bookings
import ./crews
import ./main { play }
import ./mission { check_out, small_mission }
import ./notices
import ./races { race, rival }

with scenarios

test "checking out finishes the work, and frees the rest of its time" {
  play(() => {
    (dig, ann, bo, _) = small_mission()
    key = dig.book(ann, march(1), crew(4, "crypt", 11, 13))
    expect check_out(ann, key) fails e and e.message == "That crew isn't checked in."
    dig.check_in(ann, key, 3)
    wait(1h)
    expect dig.book(bo, march(1), crew(1, "crypt", 12, 13)) fails e and e.kind is :invalid
    expect check_out(bo, key) fails e and e.kind is :forbidden
    check_out(ann, key)
    expect dig.check_in(ann, key, 3) fails e and e.message == "That crew has already checked in."
    _ = dig.go_in(bo, crew(4, "crypt", 12, 13))
    expect dig.listed(march(1)) == ["ann: 4 in Crypt, 11:00–12:00", "bo: 4 in Crypt, 12:00–13:00"]
    expect ann.send(Server.notices.mine()).is_empty()
  })
}

test "a crew that's out in its first minute keeps that minute, and its work is over" {
  play(() => {
    (dig, ann, _, _) = small_mission()
    key = dig.go_in(ann, crew(2, "annex", 11, 12))
    check_out(ann, key)
    (seen, over) =
      (Seen.of(dig.work(key)), "That work is over, and stays in the logbook as it was.")
    expect ann.send(Server.bookings.cancel(key, seen)) fails e and e.message == over
    expect ann.send(Server.bookings.end_now(key, seen)) fails e and e.message == over
    expect dig.change(ann, key, (edit it) => it.to = 12 * 60) fails e and e.message == over
    expect dig.check_in(ann, key, 2) fails e and e.kind is :invalid
    expect dig.listed(march(1)) == ["ann: 2 in Annex, 11:00–11:01"]
  })
}

test "changing a checked-in crew's end to this minute checks it out" {
  play(() => {
    (dig, ann, _, _) = small_mission()
    key = dig.go_in(ann, crew(2, "annex", 11, 12))
    wait(1m)
    dig.change(ann, key, (edit it) => it.to = 11 * 60 + 1)
    expect check_out(ann, key) fails e and e.message == "That crew isn't checked in."
    expect dig.listed(march(1)) == ["ann: 2 in Annex, 11:00–11:01"]
    expect ann.send(Server.notices.mine()).is_empty()
  })
}

test "a checked-in crew's work isn't ended, whether it's new, changed since or overdue" {
  (later, to) = (each(0m, 1m, 3h), each(12 * 60, 13 * 60))
  play(() => {
    (dig, ann, _, dee) = small_mission()
    key = dig.go_in(ann, crew(2, "annex", 11, 12))
    seen = Seen.of(dig.work(key))
    dig.change(ann, key, (edit it) => it.to = to)
    wait(later)
    before = dig.day(march(1))
    expect dee.send(Server.bookings.end_now(key, seen)) fails e
      and e.message == "That crew has checked in. Once it's out, check it out instead."
    expect dig.day(march(1)) == before and ann.send(Server.notices.mine()).is_empty()
  })
}

test "of a check-in and an end that arrive at once, just one succeeds" {
  play(() => {
    (dig, ann, _, dee) = small_mission()
    key = dig.book(ann, march(1), crew(2, "annex", 11, 12))
    seen = Seen.of(dig.work(key))
    wait(5m)
    replies = race([
      rival(ann, Server.crews.check_in(key, seen, 2)),
      rival(dee, Server.bookings.end_now(key, seen)),
    ])
    expect replies.count(it => it.status() < 300) == 1 and replies.all(it => it.status() < 500)
    expect dig.day(march(1)).inside.size == (if replies[0].status() < 300 { 1 } else { 0 })
  })
}

test "an overdue crew that's checked out keeps its booked time, and is out of the way" {
  play(() => {
    (dig, ann, bo, dee) = small_mission()
    anns = dig.go_in(ann, crew(2, "crypt", 11, 12))
    bos = dig.book(bo, march(1), crew(2, "shaft", 12, 13, blocks: true))
    wait(90m)
    check_out(dee, anns)
    dig.check_in(bo, bos, 2)
    expect dig.listed(march(1))[0] == "ann: 2 in Crypt, 11:00–12:00"
    expect ann.send(Server.notices.mine()).map(it => it.text)
      == ["dee checked out the crew of your booking “Measuring” in TT 99 (Mon 1 Mar, 11:00–12:00)."]
  })
}

test "a crew that two people check out at once is checked out once" {
  play(() => {
    (dig, ann, _, dee) = small_mission()
    (key, askers) = (dig.go_in(ann, crew(2, "crypt", 11, 12)), [dee, copy dig.director])
    replies = race(askers.map(it => rival(it, Server.crews.check_out(key))))
    expect replies.count(it => it.status() < 300) == 1 and replies.any(it => it.status() == 400)
    expect ann.send(Server.notices.mine()).size == 1
  })
}

test "a crew can check out though the clock has gone back past a change to the plan" {
  (back, hours) = each((15h, "11:00–12:00"), (17h, "11:00–11:01"), (40h, "11:00–11:01"))
  play(() => {
    (dig, ann, _, _) = small_mission()
    key = dig.go_in(ann, crew(2, "crypt", 11, 13))
    move_clock(16h)
    dig.alter("annex", (edit space) => space.limit = 4)
    move_clock(-back)
    check_out(ann, key)
    expect dig.listed(march(1)) == ["ann: 2 in Crypt, {hours}"]
  })
}

test "a check-out works even if the booking is changed at the same moment" {
  play(() => {
    (dig, ann, _, dee) = small_mission()
    key = dig.go_in(ann, crew(2, "crypt", 11, 12))
    longer = Edit.of(dig.work(key), dig.placed(crew(2, "crypt", 11, 13)))
    replies = race([
      rival(ann, Server.bookings.change(key, longer)),
      rival(dee, Server.crews.check_out(key)),
    ])
    expect replies[0].status() < 500 and replies[1].status() < 300
    expect dig.listed(march(1)) == ["ann: 2 in Crypt, 11:00–11:01"]
  })
}
