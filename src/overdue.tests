// What a crew that stays past its end holds up.
import calls { Edit, Seen }
import test_tabs { css }
import server/scenarios { kill, move_clock, start, wait }
import ../share/plan { Space }
import ../share/schedule { crew }
import ../share/site_time { march }
import ../share/work { Work }
import ./calendar { BookingKey }
import ./crews
import ./main { play }
import ./mission { Dig, check_out, small_mission }
import ./plans
import ./races { race, rival }
import ./screens { figures, offers, open_booking, verdict }

with scenarios, test_tabs

test "a plan keeps a checked-in crew's space and its room, past midnight and a restart" {
  play(() => {
    (dig, ann, bo, _) = small_mission()
    key = dig.go_in(ann, crew(3, "annex", 11, 12))
    kill()
    start([])
    move_clock(20h)
    expect dig.book(bo, march(2), crew(3, "annex", 7, 8)) fails e and e.message.starts_with("Annex")
    expect dig.remove_space("annex") fails e
      and e.message == "ann's crew is checked in here. A space can be removed once it's out."
    expect dig.alter("hall", (edit it) => it.limit = 2) fails e
      and e.message
        == "ann's crew, which is checked in to Annex, would no longer fit. Hall allows 2 people in or beyond it, and this crew has 3."
    dig.alter("hall", (edit it) => it.limit = 3)
    check_out(dig.director, key)
    dig.remove_space("annex")
  })
}

test "a checked-in crew's space isn't moved behind another's blocking work" {
  play(() => {
    (dig, ann, bo, _) = small_mission()
    blocker = dig.go_in(bo, crew(1, "shaft", 11, 12, blocks: true))
    _ = dig.go_in(ann, crew(2, "annex", 11, 12))
    wait(1h)
    expect dig.move_space("annex", beyond: "shaft") fails e
      and e.message
        == "ann's crew, which is checked in to Annex, would no longer fit. Shaft is blocked by a crew that's checked in, so a crew in Annex would be shut in."
    check_out(bo, blocker)
    dig.move_space("annex", beyond: "shaft")
  })
}

test "of a check-in and a lower limit that arrive at once and don't both fit, one succeeds" {
  play(() => {
    (dig, ann, bo, _) = small_mission()
    _ = dig.go_in(ann, crew(2, "annex", 11, 12))
    (work, annex) = (dig.placed(crew(2, "annex", 12, 13)), dig.space("annex"))
    key = dig.book(bo, march(1), work)
    lower = Edit.of(annex, Space { ..annex, limit: 3 })
    wait(1h)
    replies = race([
      rival(bo, Server.crews.check_in(key, Seen.of(work), 2)),
      rival(dig.director, Server.plans.change_space(dig.tomb_id, dig.id("annex"), lower)),
    ])
    expect replies.count(it => it.status() < 300) == 1 and replies.any(it => it.status() == 400)
  })
}

// At 12:05, Ann's crew of 3 is overdue, and Bo's hasn't checked in.
fn overdue_in(short_id: Str, bos_work: Work) -> (Dig, BookingKey) {
  (dig, ann, bo, _) = small_mission()
  key = dig.go_in(ann, crew(3, short_id, 11, 12))
  _ = dig.book(bo, march(1), bos_work)
  wait(65m)
  (dig, key)
}

test "an overdue crew isn't moved behind blocking work that's under way" {
  play(() => {
    (dig, anns) = overdue_in("annex", crew(1, "shaft", 12, 14, blocks: true))
    before = dig.plan()
    expect dig.move_space("annex", beyond: "shaft") fails e
      and e.message
        == "Shaft is blocked now, so the crew in Annex would be shut in. ann's crew in Annex is overdue."
    expect dig.plan() == before and dig.day(march(1)).schedule.plan == before
    check_out(dig.director, anns)
    dig.move_space("annex", beyond: "shaft")
  })
}

test "a change to the plan doesn't set later work against an overdue crew" {
  play(() => {
    (dig, _) = overdue_in("annex", crew(1, "shaft", 13, 14, blocks: true))
    expect dig.move_space("annex", beyond: "shaft") succeeds
  })
}

test "an expected crew isn't moved behind blocking work that has been overdue since yesterday" {
  play(() => {
    (dig, ann, bo, _) = small_mission()
    _ = dig.go_in(ann, crew(1, "shaft", 11, 12, blocks: true))
    _ = dig.book(bo, march(2), crew(1, "annex", 7, 8))
    move_clock(20h)
    expect dig.move_space("annex", beyond: "shaft") fails e
      and e.message
        == "Shaft is blocked now, so the crew in Annex would be shut in. ann's crew in Shaft is overdue."
  })
}

test "a limit isn't lowered below the overdue and the expected people together" {
  play(() => {
    (dig, _) = overdue_in("annex", crew(3, "shaft", 12, 14))
    expect dig.alter("hall", (edit it) => it.limit = 5) fails e
      and e.message
        == "Hall would have 6 people in or beyond it now, and allow only 5. ann's crew in Annex is overdue."
    dig.alter("hall", (edit it) => it.limit = 6)
  })
}

test "a clash that's already there holds up only a change that makes it worse" {
  play(() => {
    (dig, _) = overdue_in("crypt", crew(2, "shaft", 12, 14, blocks: true))
    dig.alter("annex", (edit it) => it.name = "Store")
    expect dig.alter("shaft", (edit it) => it.limit = 3) fails e
      and e.message
        == "Shaft would have 5 people in or beyond it now, and allow only 3. ann's crew in Crypt is overdue."
    dig.alter("shaft", (edit it) => it.limit = 5)
  })
}

fn from_a_quarter_past(work: Work) -> Work { Work { ..work, from: work.from + 15 } }

test "work can't start now behind an overdue crew's blocking work, but can later or elsewhere" {
  play(() => {
    (dig, ann, bo, _) = small_mission()
    anns = dig.go_in(ann, crew(1, "shaft", 11, 12, blocks: true))
    wait(75m)

    // A start that has only just passed becomes now.
    for work in [from_a_quarter_past(crew(1, "crypt", 12, 13)), crew(1, "crypt", 12, 13)] {
      expect dig.book(bo, march(1), work) fails e
        and e.message
          == "Shaft is blocked by a crew that's checked in, so a crew in Crypt would be shut in. ann's crew in Shaft is overdue."
    }

    _ = dig.book(bo, march(2), from_a_quarter_past(crew(1, "crypt", 12, 13)))
    later = dig.book(bo, march(1), crew(1, "crypt", 13, 14))
    _ = dig.go_in(bo, from_a_quarter_past(crew(5, "annex", 12, 14)))
    expect dig.change(bo, later, (edit it) => it.from = 12 * 60 + 15) fails e
      and e.message.ends_with("ann's crew in Shaft is overdue.")
    wait(45m)
    expect dig.check_in(bo, later, 1) fails e and e.message.starts_with("Shaft is blocked")
    check_out(ann, anns)
    dig.check_in(bo, later, 1)
  })
}

test "an overdue crew's head count is added to the bookings, at this minute alone" {
  play(() => {
    (dig, ann, bo, dee) = small_mission()
    dig.check_in(ann, dig.book(ann, march(1), crew(5, "annex", 11, 12)), 2)
    _ = dig.book(dee, march(2), crew(1, "annex", 7, 8))
    _ = dig.book(dee, march(2), crew(3, "annex", 8, 9))
    move_clock(20h)
    expect dig.book(bo, march(2), crew(3, "annex", 7, 8)) fails e
      and e.message
        == "Annex allows 5 people in or beyond it. At 07:00 it already has 3, and this crew would make 6. ann's crew in Annex is overdue."
    expect dig.book(bo, march(2), crew(1, "hall", 7, 8, blocks: true)) fails e
      and e.message.starts_with("Blocking Hall")
    _ = dig.book(bo, march(2), crew(2, "annex", 7, 9))
  })
}

test "a booking that starts now stands, unless it's changed to take more room" {
  play(() => {
    (dig, ann, bo, _) = small_mission()
    _ = dig.go_in(ann, crew(3, "crypt", 11, 12))
    key = dig.book(bo, march(1), crew(3, "shaft", 12, 13))
    wait(1h)
    dig.change(bo, key, (edit it) => (it.to, it.crew, it.purpose) = (14 * 60, 2, "Tracing"))
    expect dig.change(bo, key, (edit it) => it.crew = 3) fails e and e.message.contains("overdue")
    expect dig.change(bo, key, (edit it) => it.blocks = true) fails e
      and e.message.contains("overdue")
    expect dig.change(bo, key, (edit it) => it.space_id = "crypt") fails e
      and e.message.contains("overdue")

    tab = bo.open_tab("/tombs/{dig.tomb_id}?booking={key.id}")
    tab.click("Change")
    expect not tab.is_disabled("Save")
    tab.type("Crew size", "3")
    expect tab.is_disabled("Save")
    dig.change(bo, key, (edit it) => it.space_id = "annex")
  })
}

test "the form says that an overdue crew is in the way, and offers only what fits with it" {
  play(() => {
    (dig, ann, bo, _) = small_mission()
    _ = dig.go_in(ann, crew(3, "crypt", 11, 12))
    wait(65m)
    tab = bo.open_tab("/tombs/{dig.tomb_id}")
    tab.click("Book work")
    tab.type("What's the work?", "Tracing")
    expect verdict(tab)
      == "Shaft allows 4 people in or beyond it. At 12:05 it already has 3, and this crew would make 5. ann's crew in Crypt is overdue."
    expect tab.is_disabled("Book") and tab.texts(css(".at-fault .name")) == ["Shaft"]
    expect offers(tab) == ["12:15–14:10", "A crew of 1"]
    tab.click("A crew of 1")
    tab.click("Book")
    expect dig.listed(march(1))[1] == "bo: 1 in Crypt, 12:05–14:00"
  })
}

test "the form allows for an overdue crew in the room that it states, if the work starts now" {
  play(() => {
    (dig, ann, bo, _) = small_mission()
    _ = dig.go_in(ann, crew(3, "crypt", 11, 12))
    wait(65m)
    tab = bo.open_tab("/tombs/{dig.tomb_id}")
    tab.click("Book work")
    tab.type("Crew size", "1")
    expect verdict(tab) == "This fits, and brings Shaft to its limit."
    expect figures(tab) == "1 of 10, 1 of 8, 1 of 4, 1 of 6, 0 of 5"
    tab.type("From", "12:15")
    expect verdict(tab) == "This fits. Shaft would have room for 3 more."
    tab.type("From", "12:00")
    tab.type("Space", "Stairs")
    expect verdict(tab) == "This fits. Stairs would have room for 6 more."

    // By the bookings alone, Annex would be the tightest.
    dig.alter("hall", (edit it) => it.limit = 6)
    wait(15s)
    tab.type("Space", "Annex")
    expect verdict(tab) == "This fits. Hall would have room for 2 more."
  })
}

test "a booking that stands in an overdue crew's way isn't said to fit, or to have room" {
  (anns, reason) = each(
    (
      crew(3, "crypt", 11, 12),
      "Shaft allows 4 people in or beyond it. At 12:00 it already has 3, and this crew would make 5. ann's crew in Crypt is overdue.",
    ),
    (
      crew(1, "hall", 11, 12, blocks: true),
      "Hall is blocked by a crew that's checked in, so a crew in Shaft would be shut in. ann's crew in Hall is overdue.",
    ),
  )
  play(() => {
    (dig, ann, bo, _) = small_mission()
    _ = dig.go_in(ann, anns)
    key = dig.book(bo, march(1), crew(2, "shaft", 12, 13))
    wait(1h)
    tab = open_booking(bo, key)
    tab.click("Change")
    tab.type("Until", "14:00")
    expect verdict(tab) == "This can be saved, since it's already booked. {reason}"
    tab.click("Save")
    expect dig.listed(march(1))[1] == "bo: 2 in Shaft, 12:00–14:00"
  })
}
