import test_tabs { css }
import server/scenarios
import ./account { joined, signed_in }
import ./main { play }

test "only the director loads the sample, and only once" with scenarios, test_tabs {
  play(() => {
    (director, ann) = (signed_in("admin"), joined("ann"))
    expect not ann.open_tab("/").is_visible("Load a sample excavation")
    expect ann.send(Server.sample.load()) fails e and e.kind is :forbidden
    tab = director.open_tab("/")
    tab.click("Load a sample excavation")
    expect tab.texts(css(".tomb-card h2")) == ["Tomb of Nebseny", "Shaft tomb 7"]
    expect director.send(Server.sample.load()) fails e and e.kind is :invalid
  })
}
