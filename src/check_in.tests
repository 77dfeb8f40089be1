import calls { Seen }
import server/scenarios { wait }
import ../share/schedule { crew }
import ../share/site_time { march }
import ../share/work { Work }
import ./bookings
import ./crews
import ./main { play }
import ./mission { small_mission }
import ./notices
import ./races { only_refusal, race, rival }

with scenarios

test "a crew checks in once, from its start, with no more people than it booked" {
  play(() => {
    (dig, ann, bo, _) = small_mission()
    key = dig.book(ann, march(1), Work { ..crew(4, "crypt", 11, 13), from: 11 * 60 + 15 })
    wait(14m)
    expect dig.check_in(ann, key, 4) fails e
      and e.message == "That crew can't check in until 11:15 on Mon 1 Mar."
    wait(6m)
    expect dig.check_in(bo, key, 4) fails e and e.kind is :forbidden
    for heads in [-1, 0, 5, 1000] {
      expect dig.check_in(ann, key, heads) fails e
        and e.message == "Enter a head count from 1 to 4, the size that's booked."
    }

    dig.check_in(ann, key, 3)
    expect dig.check_in(ann, key, 3) fails e and e.message == "That crew has already checked in."
    expect ann.send(Server.notices.mine()).is_empty()
  })
}

test "a crew can check in until just before its end, and only on its own day" {
  minutes = each(59, 60)
  play(() => {
    (dig, ann, _, _) = small_mission()
    (today, tomorrow) = (
      dig.book(ann, march(1), crew(2, "annex", 11, 12)),
      dig.book(ann, march(2), crew(2, "annex", 0, 24)),
    )
    wait(1m * minutes)
    expect dig.check_in(ann, tomorrow, 2) fails e and e.message.contains("until 00:00 on Tue 2 Mar")
    if minutes == 59 { return dig.check_in(ann, today, 2) }
    expect dig.check_in(ann, today, 2) fails e
      and e.message == "That booking ended at 12:00, so it's too late to check in."
  })
}

test "a leader is told when a deputy or a director checks their crew in" {
  play(() => {
    (dig, ann, _, dee) = small_mission()
    for asker in [dee, copy dig.director] {
      dig.check_in(asker, dig.book(ann, march(1), crew(2, "annex", 11, 12)), 2)
    }

    expect ann.send(Server.notices.mine()).map(it => it.text) == ["dee", "Director"].map(
      it => "{it} checked in the crew of your booking “Measuring” in TT 99 (Mon 1 Mar, 11:00–12:00)."
    )
  })
}

test "a crew that has been moved since a deputy looked isn't checked in" {
  play(() => {
    (dig, ann, _, dee) = small_mission()
    key = dig.book(ann, march(1), crew(2, "annex", 11, 12))
    seen = Seen.of(dig.work(key))
    dig.change(ann, key, (edit work) => work.space_id = "crypt")
    expect dee.send(Server.crews.check_in(key, seen, 2)) fails e and e.message.contains("changed")
  })
}

test "once a crew is checked in, even in its first minute, its place, start and size stay" {
  play(() => {
    (dig, ann, bo, _) = small_mission()
    key = dig.go_in(ann, crew(2, "annex", 11, 12))
    for asker in [copy ann, copy dig.director] {
      expect asker.send(Server.bookings.cancel(key, Seen.of(dig.work(key)))) fails e
        and e.message.starts_with("That crew has checked in.")
    }

    expect dig.change(ann, key, (edit it) => it.space_id = "crypt") fails e and e.kind is :invalid
    expect dig.change(ann, key, (edit it) => it.from += 15) fails e and e.kind is :invalid
    expect dig.change(ann, key, (edit it) => it.crew = 3) fails e and e.kind is :invalid
    expect dig.change(ann, key, (edit it) => it.blocks = true) fails e and e.kind is :invalid
    dig.change(ann, key, (edit it) => (it.to, it.purpose) = (13 * 60, "Tracing"))

    other = dig.book(bo, march(1), crew(1, "crypt", 11, 12))
    bo.send(Server.bookings.cancel(other, Seen.of(dig.work(other))))
    expect dig.listed(march(1)) == ["ann: 2 in Annex, 11:00–13:00"]
  })
}

test "blocking work can't check in on top of an overdue crew, which can't be extended" {
  play(() => {
    (dig, ann, bo, dee) = small_mission()
    _ = dig.go_in(dee, crew(1, "annex", 11, 12))
    anns = dig.go_in(ann, crew(2, "crypt", 11, 12))
    bos = dig.book(bo, march(1), crew(2, "shaft", 12, 13, blocks: true))
    wait(1h)
    expect dig.check_in(bo, bos, 2) fails e
      and e.message
        == "Blocking Shaft would shut in the crew that's checked in to Crypt. ann's crew in Crypt is overdue."
    expect dig.listed(march(1)).has("bo: 2 in Shaft, 12:00–13:00")
    expect dig.change(ann, anns, (edit it) => it.to += 60) fails e
      and e.message.starts_with("That crew is overdue")
  })
}

test "a refusal names a crew that's overdue and in the way, and fewer people may still fit" {
  play(() => {
    (dig, ann, bo, dee) = small_mission()
    _ = dig.go_in(dee, crew(1, "annex", 11, 12))
    _ = dig.go_in(dig.director, crew(1, "crypt", 11, 13))
    dig.check_in(ann, dig.book(ann, march(1), crew(3, "crypt", 11, 12)), 2)
    bos = dig.book(bo, march(1), crew(3, "crypt", 12, 13))
    wait(65m)
    expect dig.check_in(bo, bos, 2) fails e
      and e.message
        == "Shaft allows 4 people in or beyond it. At 12:05 it already has 3, and this crew would make 5. ann's crew in Crypt is overdue."
    dig.check_in(bo, bos, 1)
  })
}

test "of two crews that check in at once where there's room for one, exactly one succeeds" {
  play(() => {
    (dig, ann, bo, dee) = small_mission()
    _ = dig.go_in(ann, crew(2, "crypt", 11, 12))
    work = dig.placed(crew(2, "crypt", 12, 13))
    (bos, dees) = (dig.book(bo, march(1), work), dig.book(dee, march(1), work))
    wait(65m)
    replies = race([
      rival(bo, Server.crews.check_in(bos, Seen.of(work), 2)),
      rival(dee, Server.crews.check_in(dees, Seen.of(work), 2)),
    ])
    refusal = only_refusal(replies)
    expect refusal.starts_with("Shaft allows 4 people")
    expect refusal.ends_with("ann's crew in Crypt is overdue.")
    expect dig.day(march(1)).inside.sum(it => it.heads) == 4
  })
}
