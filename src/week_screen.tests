import test_tabs { css }
import server/scenarios { wait }
import ../share/schedule { crew }
import ../share/site_time { march }
import ./main { play }
import ./mission { small_dig }

with scenarios, test_tabs

test "a week runs from Saturday, with each space's highest load on each day" {
  play(() => {
    dig = small_dig()
    _ = dig.book(dig.director, march(6), crew(3, "crypt", 8, 10))
    _ = dig.book(dig.director, march(6), crew(5, "annex", 9, 12))
    _ = dig.book(dig.director, march(6), crew(1, "crypt", 12, 13))
    _ = dig.book(dig.director, march(12), crew(2, "shaft", 8, 10, blocks: true))
    tab = dig.director.open_tab("/tombs/{dig.tomb_id}")
    tab.click("Week")
    expect tab.is_visible("Sat 27 Feb to Fri 5 Mar") and tab.count(css(".job")) == 0
    tab.click("Next week")
    expect tab.texts(css("[data-date='2027-03-06'] .peak"))
      == ["8 of 10", "8 of 8", "3 of 4", "3 of 6", "5 of 5"]
    expect tab.texts(css("[data-date='2027-03-06'] .job b"))
      == ["08:00–10:00 · 3", "12:00–13:00 · 1", "09:00–12:00 · 5"]
    expect tab.count(css(".job.blocks")) == 1
    tab.click("Shaft on Fri 12 Mar, 2 of 4")
    expect tab.is_visible("Friday 12 March 2027")
  })
}

test "a space that has been removed still shows on the day when it was worked in" {
  play(() => {
    dig = small_dig()
    _ = dig.book(dig.director, march(1), crew(2, "annex", 12, 13))
    wait(24h)
    dig.remove_space("annex")
    tab = dig.director.open_tab("/tombs/{dig.tomb_id}/week")
    expect tab.texts(css("[aria-label^=Annex].peak")) == ["2 of 5"]
  })
}
