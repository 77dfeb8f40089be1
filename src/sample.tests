import test_tabs { css }
import server/scenarios { wait }
import ./account { joined, signed_in }
import ./logbook
import ./main { play }

test "only the director loads the sample, and only once" with scenarios, test_tabs {
  play(() => {
    (director, ann) = (signed_in("admin"), joined("ann"))
    expect not ann.open_tab("/").is_visible("Load a sample excavation")
    expect ann.send(Server.sample.load()) fails e and e.kind is :forbidden
    tab = director.open_tab("/")
    tab.click("Load a sample excavation")
    expect tab.texts(css(".tomb-card h2")) == ["Tomb of Nebseny", "Shaft tomb 7"]
    expect director.send(Server.sample.load()) fails e and e.kind is :invalid
  })
}

test "a sample can be removed after it has been tried, and leaves no work"
    with scenarios, test_tabs {
  play(() => {
    director = signed_in("admin")
    director.send(Server.sample.load())
    wait(3h)
    for id in ["nebseny", "shaft_tomb"] {
      tab = director.open_tab("/tombs/{id}/plan")
      for button in ["Rename or remove", "Remove this tomb", "Remove"] { tab.click(button) }
      expect tab.is_visible("No tombs yet") == (id == "shaft_tomb")
    }

    director.send(Server.sample.load())
    expect director.send(Server.logbook.of_tomb("nebseny", none, none)).lines.is_empty()
  })
}
