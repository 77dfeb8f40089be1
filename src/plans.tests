import server/scenarios { wait }
import ../share/schedule { crew }
import ../share/site_time { date_of, march }
import ./main { play }
import ./mission { dig_booked_far_ahead, small_dig }
import ./people { invited }
import ./races { race, rival }

with scenarios

test "a space that's moved takes what's beyond it along" {
  play(() => {
    dig = small_dig()
    dig.move_space("shaft", beyond: "annex")
    plan = dig.plan()
    expect plan.way_out(dig.id("crypt")).map(id => plan.name_of(id))
      == ["Crypt", "Shaft", "Annex", "Hall", "Stairs"]
  })
}

test "no change leaves a space without a way out, or two with one name" {
  play(() => {
    dig = small_dig()
    before = dig.plan()
    expect dig.move_space("hall", beyond: "crypt") fails e and e.message.contains("no way out")
    expect dig.alter("hall", (edit space) => space.entered_from = "gone") fails e
      and e.message == "That space is no longer on the plan."
    expect dig.alter("hall", (edit space) => space.name = "CRYPT ") fails e
      and e.message == "Another space in this tomb has that name."
    expect dig.remove_space("shaft") fails e
      and e.message.starts_with("Crypt is entered from here.")
    expect dig.plan() == before
  })
}

test "a space isn't changed or removed from a screen that's out of date" {
  play(() => {
    dig = small_dig()
    (id, stale) = (dig.id("annex"), dig.space("annex"))
    dig.alter("annex", (edit space) => space.limit = 2)
    renaming = Edit.of(stale, Space { ..stale, name: "Store" })
    expect dig.director.send(Server.plans.change_space(dig.tomb_id, id, renaming)) fails _
    expect dig.director.send(dig.removal("annex", seen: stale)) fails _
    dig.remove_space("annex")
    expect not dig.plan().spaces.has(id)
  })
}

test "not even a deputy can change the plan" {
  play(() => {
    (dig, (deputy, _)) = (small_dig(), invited("dee", :deputy))
    (id, annex) = (dig.id("annex"), dig.space("annex"))
    wider = Edit.of(annex, Space { ..annex, limit: 9 })
    expect deputy.send(Server.plans.add_space(dig.tomb_id, annex)) fails e and e.kind is :forbidden
    expect deputy.send(Server.plans.change_space(dig.tomb_id, id, wider)) fails e
      and e.kind is :forbidden
    expect deputy.send(dig.removal("annex")) fails e and e.kind is :forbidden
  })
}

test "a limit can't drop below what's booked, and a lower one binds the days that have bookings" {
  play(() => {
    dig = small_dig()
    _ = dig.book(dig.director, march(2), crew(1, "crypt", 8, 10))
    _ = dig.book(dig.director, march(9), crew(3, "crypt", 8, 10))
    expect dig.alter("shaft", (edit space) => space.limit = 2) fails e
      and e.message
        == "“Measuring” (Tue 9 Mar, 08:00–10:00) would no longer fit. Shaft allows 2 people in or beyond it, and this crew has 3."
    expect dig.day(march(2)).schedule.plan.limit_of(dig.id("shaft")) == 4
    dig.alter("shaft", (edit space) => space.limit = 3)
    expect dig.book(dig.director, march(9), crew(1, "crypt", 8, 10)) fails e and e.kind is :invalid
  })
}

test "a booking that's in the way in another year is named with its year" {
  play(() => {
    (dig, _, _) = dig_booked_far_ahead(date_of("2072-03-02"), crew(2, "crypt", 8, 10))
    expect dig.alter("shaft", (edit space) => space.limit = 0) fails e
      and e.message.starts_with("“Measuring” (Wed 2 Mar 2072, 08:00–10:00) would no longer fit.")
  })
}

test "a space can be closed as soon as its crew is out, and removed the next day" {
  play(() => {
    dig = small_dig()
    _ = dig.book(dig.director, march(1), crew(3, "annex", 11, 12))
    wait(59m)
    expect dig.alter("annex", (edit space) => space.limit = 0) fails e and e.kind is :invalid
    wait(1m)
    dig.alter("annex", (edit space) => space.limit = 0)
    expect dig.book(dig.director, march(1), crew(1, "annex", 12, 13)) fails e
      and e.message.starts_with("Annex is closed")

    expect dig.remove_space("annex") fails e and e.message.contains("is booked here")
    wait(24h)
    dig.remove_space("annex")
    expect dig.listed(march(1)) == ["Director: 3 in Annex, 11:00–12:00"]
  })
}

test "of a booking and a lower limit that arrive at once, exactly one succeeds" {
  play(() => {
    dig = small_dig()
    narrowing = Edit.of(dig.space("shaft"), Space { ..dig.space("shaft"), limit: 2 })
    replies = race([
      rival(dig.director, dig.request(march(2), crew(4, "crypt", 8, 10))),
      rival(dig.director, Server.plans.change_space(dig.tomb_id, dig.id("shaft"), narrowing)),
    ])
    expect replies.count(reply => reply.status() == 200) == 1
  })
}
