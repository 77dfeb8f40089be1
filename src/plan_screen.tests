import test_tabs { css }
import server/scenarios
import ../share/schedule { crew }
import ../share/site_time { march }
import ./account { signed_in }
import ./main { play }
import ./mission { small_dig }
import ./people { invited_member }
import ./tombs

with scenarios, test_tabs

test "the diagram has every limit, and marks the way to a space that's picked" {
  play(() => {
    tab = invited_member("ann").open_tab("/tombs/{small_dig().tomb_id}/plan")
    expect tab.texts(css(".space .name")) == ["Stairs", "Hall", "Shaft", "Crypt", "Annex"]
    expect tab.texts(css(".space .figure")) == ["max 10", "max 8", "max 4", "max 6", "max 5"]
    tab.click("Annex, max 5")
    expect tab.texts(css(".on-route .name")) == ["Stairs", "Hall", "Annex"]
    tab.click("Crypt, max 6")
    expect tab.is_visible("At most 4 people can work in Crypt, because of Shaft.")
    tab.click(css("[role=treeitem][aria-level='3'][aria-posinset='2']"))
    expect tab.texts(css(".on-route .name")) == ["Stairs", "Hall", "Annex"]
    expect not tab.is_visible("Add a space") and not tab.is_visible("Save")
  })
}

test "the director lists a new tomb's spaces, each entered from the last" {
  play(() => {
    director = signed_in("admin")
    tab = director.open_tab("/tombs/{director.send(Server.tombs.add("KV 5"))}/plan")
    for (name, limit) in [("Pit", "3"), ("Vault", "7")] {
      tab.click("Add a space")
      tab.type("Name", name)
      tab.type("Limit", limit)
      tab.click("Add")
    }

    expect tab.is_visible("At most 3 people can work in Vault, because of Pit.")
    expect tab.count(css("[role=treeitem]")) == 2
    tab.click("Remove this space")
    tab.click("Remove")
    expect tab.texts(css(".space .name")) == ["Pit"]
  })
}

test "the director is told which booking keeps a limit from dropping" {
  play(() => {
    dig = small_dig()
    _ = dig.book(dig.director, march(2), crew(3, "crypt", 8, 10))
    tab = dig.director.open_tab("/tombs/{dig.tomb_id}/plan")
    tab.click("Shaft, max 4")
    tab.type("Limit", "2")
    tab.click("Save")
    expect tab.has_text(css(".form-error"), "(Tue 2 Mar, 08:00–10:00) would no longer fit")
    tab.type("Limit", "3")
    tab.click("Save")
    expect tab.is_visible("Shaft, max 3")
  })
}

test "a tomb can be renamed, but removed only if it has no work" {
  play(() => {
    (dig, has_work) = (small_dig(), each(false, true))
    if has_work {
      _ = dig.book(dig.director, march(2), crew(3, "crypt", 8, 10))
    }

    tab = dig.director.open_tab("/tombs/{dig.tomb_id}/plan")
    tab.click("Rename or remove")
    tab.type("Tomb's name", "Sennefer")
    tab.click("Rename")
    expect tab.texts(css("h1")) == ["Sennefer"]
    for button in ["Rename or remove", "Remove this tomb", "Remove"] { tab.click(button) }
    expect tab.is_visible("No tombs yet") == not has_work
    expect tab.is_visible("This tomb has work booked or in its logbook, so it can't be removed.")
      == has_work
  })
}
