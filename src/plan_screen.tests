import test_tabs { css }
import server/scenarios
import ./account { joined }
import ./main { play }
import ./mission { small_dig }

with scenarios, test_tabs

test "the diagram has every limit, and marks the way to a space that's picked" {
  play(() => {
    tab = joined("ann").open_tab("/tombs/{small_dig().tomb_id}/plan")
    expect tab.texts(css(".space .name")) == ["Stairs", "Hall", "Shaft", "Crypt", "Annex"]
    expect tab.texts(css(".space .figure")) == ["max 10", "max 8", "max 4", "max 6", "max 5"]
    tab.click("Annex, max 5")
    expect tab.texts(css(".on-route .name")) == ["Stairs", "Hall", "Annex"]
  })
}
