import calls { Edit, Seen }
import server/scenarios { kill, start, wait }
import ../share/schedule { crew }
import ../share/site_time { march }
import ./bookings
import ./crews
import ./logbook
import ./main { play }
import ./mission { Dig, add_people, check_out, small_mission }
import ./notices
import ./overview
import ./races { only_refusal, race, rival }

with scenarios

// How many people each crew has inside, in the order that the crews went in.
fn inside(dig: Dig) -> List<Int> { dig.day(march(1)).inside.map(it => Int(it.heads)) }

test "a leader or a deputy adds up to the number that's missing, and that outlasts a restart" {
  play(() => {
    (dig, ann, bo, dee) = small_mission()
    key = dig.go_in(ann, crew(5, "annex", 11, 14), heads: 1)
    _ = dig.go_in(bo, crew(2, "hall", 11, 14), heads: 1)
    wait(30m)
    expect add_people(bo, key, 1) fails e and e.kind is :forbidden
    for heads in [-1, 0, 5, 1000] {
      expect add_people(dee, key, heads) fails e
        and e.message == "Enter a number from 1 to 4, which is how many are still missing."
    }

    add_people(dee, key, 2)
    wait(30m)
    expect add_people(ann, key, 3) fails e and e.message.starts_with("Enter a number from 1 to 2,")
    add_people(ann, key, 2)
    kill()
    start([])
    expect inside(dig) == [5, 1]
    expect ann.send(Server.notices.mine()).map(it => it.text) == [
      "dee added 2 people to the crew of your booking “Measuring” in TT 99 (Mon 1 Mar, 11:00–14:00).",
    ]

    check_out(ann, key)
    expect inside(dig) == [1]
  })
}

test "of two people who add a crew's last member at once, exactly one succeeds" {
  play(() => {
    (dig, ann, _, dee) = small_mission()
    (key, askers) = (dig.go_in(ann, crew(3, "annex", 11, 12), heads: 2), [ann, dee])
    wait(10m)
    replies = race(askers.map(it => rival(it, Server.crews.add_people(key, 1))))
    expect only_refusal(replies) == "The whole crew is already in."
    expect inside(dig) == [3]
  })
}

test "people can be added until just before the booked end, and the warning counts them" {
  play(() => {
    (dig, ann, _, _) = small_mission()
    key = dig.go_in(ann, crew(5, "annex", 11, 12), heads: 2)
    wait(59m)
    add_people(dig.director, key, 2)
    for later in [1m, 23h + 30m] {
      wait(later)
      expect ann.send(Server.overview.overdue()).map(it => it.heads) == [4]
      expect add_people(ann, key, 1) fails e
        and e.message == "That booking ended at 12:00, so it's too late to add people."
    }
  })
}

test "nobody is added to a crew that's only expected, or that's out" {
  minutes = each(0, 30)
  play(() => {
    (dig, _, bo, _) = small_mission()
    key = dig.book(bo, march(1), crew(2, "hall", 11, 12))
    expect add_people(bo, key, 1) fails e and e.message == "That crew isn't checked in."
    dig.check_in(bo, key, 1)
    wait(1m * minutes)
    check_out(bo, key)
    expect add_people(bo, key, 1) fails e and e.message == "That crew isn't checked in."
  })
}

test "latecomers wait for an overdue crew that has taken their room" {
  play(() => {
    (dig, ann, bo, _) = small_mission()
    anns = dig.go_in(ann, crew(2, "crypt", 11, 12))
    bos = dig.book(bo, march(1), crew(4, "crypt", 12, 13))
    wait(65m)
    dig.check_in(bo, bos, 1)
    expect add_people(bo, bos, 2) fails e
      and e.message
        == "Shaft allows 4 people in or beyond it. At 12:05 it already has 3, and this crew would make 5. ann's crew in Crypt is overdue."
    add_people(bo, bos, 1)
    check_out(ann, anns)
    add_people(bo, bos, 2)
    expect inside(dig) == [4]
  })
}

test "of latecomers and another crew that go in at once where there's room for one, one succeeds" {
  play(() => {
    (dig, ann, bo, dee) = small_mission()
    _ = dig.go_in(ann, crew(2, "crypt", 11, 12))
    work = dig.placed(crew(2, "crypt", 12, 13))
    (bos, dees) = (dig.book(bo, march(1), work), dig.book(dee, march(1), work))
    wait(65m)
    dig.check_in(bo, bos, 1)
    replies = race([
      rival(bo, Server.crews.add_people(bos, 1)),
      rival(dee, Server.crews.check_in(dees, Seen.of(work), 1)),
    ])
    refusal = only_refusal(replies)
    expect refusal.starts_with("Shaft allows 4 people")
    expect inside(dig).sum() == 4
  })
}

test "an overdue crew's latecomers are in the way of new work, check-ins and lower limits" {
  play(() => {
    (dig, ann, bo, _) = small_mission()
    add_people(ann, dig.go_in(ann, crew(4, "crypt", 11, 12), heads: 1), 2)
    bos = dig.book(bo, march(1), crew(2, "shaft", 13, 14))
    wait(1h)
    expect dig.book(bo, march(1), crew(2, "shaft", 12, 13)) fails e
      and e.message.contains("it already has 3")
    expect dig.alter("crypt", (edit space) => space.limit = 2) fails e
      and e.message.ends_with("this crew has 3.")
    wait(1h)
    expect dig.check_in(bo, bos, 2) fails e and e.message.contains("it already has 3")
  })
}

test "latecomers aren't held up by their own crew's blocking work" {
  play(() => {
    (dig, ann, _, _) = small_mission()
    add_people(ann, dig.go_in(ann, crew(4, "shaft", 11, 12, blocks: true), heads: 1), 3)
    expect inside(dig) == [4]
  })
}

test "an addition that races a longer booking and a check-out is recorded just if it's accepted" {
  play(() => {
    (dig, ann, _, dee) = small_mission()
    key = dig.go_in(ann, crew(3, "crypt", 11, 12), heads: 1)
    longer = Edit.of(dig.work(key), dig.placed(crew(3, "crypt", 11, 13)))
    replies = race([
      rival(dee, Server.crews.add_people(key, 2)),
      rival(ann, Server.bookings.change(key, longer)),
      rival(dig.director, Server.crews.check_out(key)),
    ])
    is_added = replies[0].status() < 300
    expect is_added or replies[0].text_at("message") == "That crew isn't checked in."
    expect inside(dig).is_empty()
    [line] =
      ann.send(Server.logbook.of_tomb(dig.tomb_id, none, none)).lines else panic("it has one line")
    expect line.joined_later.sum(it => it.heads) == (if is_added { 2 } else { 0 })
  })
}
