import server/scenarios
import ./main { play }
import ./mission { small_dig }
import ./people { invited }

with scenarios

test "a space that's moved takes what's beyond it along" {
  play(() => {
    dig = small_dig()
    dig.alter("shaft", (edit space) => space.entered_from = dig.id("annex"))
    plan = dig.plan()
    expect plan.way_out(dig.id("crypt")).map(id => plan.name_of(id))
      == ["Crypt", "Shaft", "Annex", "Hall", "Stairs"]
  })
}

test "no change leaves a space without a way out, or two with one name" {
  play(() => {
    dig = small_dig()
    before = dig.plan()
    expect dig.alter("hall", (edit space) => space.entered_from = dig.id("crypt")) fails e
      and e.message.contains("no way out")
    expect dig.alter("hall", (edit space) => space.entered_from = "gone") fails e
      and e.message == "That space is no longer on the plan."
    expect dig.alter("hall", (edit space) => space.name = "CRYPT ") fails e
      and e.message == "Another space in this tomb has that name."
    removal = Server.plans.remove_space(dig.tomb_id, dig.id("shaft"), Seen.of(dig.space("shaft")))
    expect dig.director.send(removal) fails e
      and e.message.starts_with("Crypt is entered from here.")
    expect dig.plan() == before
  })
}

test "a space isn't changed or removed from a screen that's out of date" {
  play(() => {
    dig = small_dig()
    (id, stale) = (dig.id("annex"), dig.space("annex"))
    dig.alter("annex", (edit space) => space.limit = 2)
    renaming = Edit.of(stale, Space { ..stale, name: "Store" })
    expect dig.director.send(Server.plans.change_space(dig.tomb_id, id, renaming)) fails _
    expect dig.director.send(Server.plans.remove_space(dig.tomb_id, id, Seen.of(stale))) fails _
    dig.director.send(Server.plans.remove_space(dig.tomb_id, id, Seen.of(dig.space("annex"))))
    expect not dig.plan().spaces.has(id)
  })
}

test "not even a deputy can change the plan" {
  play(() => {
    (dig, (deputy, _)) = (small_dig(), invited("dee", :deputy))
    (id, annex) = (dig.id("annex"), dig.space("annex"))
    wider = Edit.of(annex, Space { ..annex, limit: 9 })
    expect deputy.send(Server.plans.add_space(dig.tomb_id, annex)) fails e and e.kind is :forbidden
    expect deputy.send(Server.plans.change_space(dig.tomb_id, id, wider)) fails e
      and e.kind is :forbidden
    expect deputy.send(Server.plans.remove_space(dig.tomb_id, id, Seen.of(annex))) fails e
      and e.kind is :forbidden
  })
}
