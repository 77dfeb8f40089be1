import test_tabs { css, open_blank_tab }
import server/scenarios { becomes_true, wait }
import ../share/schedule { crew }
import ../share/site_time { march }
import ./account { sign_in_by_form }
import ./main { play }
import ./mission { small_dig }
import ./people { invited_member }
import ./screens { figures }

with scenarios, test_tabs

test "the diagram shows each load now, at a chosen time, and at its highest" {
  play(() => {
    (dig, ann) = (small_dig(), invited_member("ann"))
    _ = dig.book(ann, march(1), crew(1, "shaft", 14, 15, blocks: true))
    _ = dig.book(ann, march(1), crew(3, "crypt", 11, 13))
    _ = dig.book(dig.director, march(1), crew(5, "annex", 12, 15))
    tab = ann.open_tab("/tombs/{dig.tomb_id}")
    expect tab.texts(css(".crew > span:not(.badges)"))
      == ["11:00–13:00 · Crypt", "12:00–15:00 · Annex", "14:00–15:00 · Shaft"]
    expect tab.texts(css(".crew small"))
      == ["3 people · ann", "5 people · Director", "1 person · ann"]
    expect tab.texts(css(".crew .badge")) == ["Expected", "Blocks the way"]
    expect figures(tab) == "3 of 10, 3 of 8, 3 of 4, 3 of 6, 0 of 5"
    expect tab.attribute(css("[aria-label^=Crypt] .level"), "width") == "55"

    tab.type("Time of day", "{14 * 60}")
    expect figures(tab) == "6 of 10, 6 of 8, 1 of 4, 0 of 6, 5 of 5"
    expect tab.texts(css(".blocked .name")) == ["Shaft"]
    tab.type("Time of day", "{15 * 60}")
    expect tab.count(css(".blocked")) == 0

    tab.click("Whole day")
    expect figures(tab) == "8 of 10, 8 of 8, 3 of 4, 3 of 6, 5 of 5"
    expect tab.texts(css(".space.full .name")) == ["Hall", "Annex"]
    tab.click("Next day")
    expect tab.is_visible("Tuesday 2 March 2027") and tab.is_visible("Nobody has booked this day.")
  })
}

test "an open day follows other people's bookings, and Egypt's clock wherever it's read" {
  play(() => {
    dig = small_dig()
    tab = open_blank_tab()
    tab.set_time_zone("America/Chicago")
    tab.visit("/")
    _ = invited_member("ann")
    sign_in_by_form(tab, "ann", "a-password")
    tab.click("TT 99")
    _ = dig.book(dig.director, march(1), crew(2, "annex", 12, 13))
    expect becomes_true(15s, () => tab.is_visible("1 crew"))
    wait(1h + 15s)
    expect tab.is_visible("Load at 12:00") and tab.is_visible("Annex, 2 of 5")
  })
}

test "the timeline has each passage's load through the day, and each crew in its own space" {
  play(() => {
    dig = small_dig()
    _ = dig.book(dig.director, march(2), crew(3, "crypt", 9, 15))
    _ = dig.book(dig.director, march(2), crew(5, "annex", 12, 16))
    tab = dig.director.open_tab("/tombs/{dig.tomb_id}?date=2027-03-02")
    expect tab.texts(css("[data-space=Hall] .load")) == ["3", "8", "5"]
    expect tab.texts(css("[data-space=Hall] .load.full")) == ["8"]
    expect tab.texts(css("[data-space=Shaft] .load")) == ["3"]
    expect tab.texts(css("[data-space=Crypt] .bar")) == ["3 · Measuring"]
    expect tab.count(css("a.bar")) == 2
    placing = tab.attribute(css("[data-space=Crypt] .bar"), "style") else ""
    expect placing.contains("left: 25%") and placing.contains("width: 50%")
  })
}
