import test_tabs { css }
import server/scenarios
import ./account { signed_in }
import ./main { play }
import ./mission { small_dig }
import ./people { invited_member }

test "the director adds a tomb, but not a second of the same name" with scenarios, test_tabs {
  play(() => {
    tab = signed_in("admin").open_tab("/")
    expect tab.is_visible("No tombs yet")
    for name in ["TT 99", " tt 99"] {
      tab.visit("/")
      tab.click("Add a tomb")
      tab.type("Name", name)
      tab.click("Add")
    }

    expect tab.is_visible("Another tomb has that name.")
    tab.click("Cancel")
    expect tab.texts(css(".tomb-card h2")) == ["TT 99"]
  })
}

test "a member can't add, rename or remove a tomb" with scenarios, test_tabs {
  play(() => {
    ann = invited_member("ann")
    expect not ann.open_tab("/").is_visible("Add a tomb")
    expect ann.send(Server.tombs.add("TT 99")) fails e and e.kind is :forbidden
    dig = small_dig()
    expect ann.send(Server.tombs.rename(dig.tomb_id, Edit.of("TT 99", "Mine"))) fails e
      and e.kind is :forbidden
    expect ann.send(Server.tombs.remove(dig.tomb_id, Seen.of(dig.plan()), 0)) fails e
      and e.kind is :forbidden
  })
}
