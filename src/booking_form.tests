import test_tabs { BrowserTab, css }
import server/scenarios { becomes_true, wait }
import ../share/schedule { crew }
import ../share/site_time { march }
import ./main { play }
import ./mission { small_dig }
import ./people { invited_member }
import ./screens { figures, offers, verdict }

with scenarios, test_tabs

fn at_fault(tab: BrowserTab) -> List<Text> { tab.texts(css(".at-fault .name")) }

test "the form names the shaft that prevents a request, and books one that fits" {
  play(() => {
    dig = small_dig()
    _ = dig.book(dig.director, march(2), crew(3, "crypt", 9, 11))
    _ = dig.book(dig.director, march(2), crew(4, "annex", 10, 11))
    tab = invited_member("ann").open_tab("/tombs/{dig.tomb_id}?date=2027-03-02")
    tab.click("Crypt, 3 of 6")
    expect verdict(tab)
      == "Shaft allows 4 people in or beyond it. At 09:00 it already has 3, and this crew would make 5."
    expect figures(tab) == "5 of 10, 5 of 8, 5 of 4, 5 of 6, 0 of 5"
    expect at_fault(tab) == ["Shaft"] and tab.is_disabled("Book")
    expect tab.count(css(".request")) == 4 and tab.count(css("[data-space=Annex] .request")) == 0

    tab.type("Crew size", "1")
    expect verdict(tab) == "This fits, and brings Shaft to its limit." and at_fault(tab).is_empty()
    tab.type("From", "13:00")
    expect verdict(tab) == "This fits. Shaft would have room for 3 more."
    tab.type("What's the work?", "Tracing")
    tab.click("Book")
    expect tab.is_visible("3 crews")
    expect dig.listed(march(2)).last() == "ann: 1 in Crypt, 13:00–15:00"
  })
}

test "the form says who would be shut in, and follows the day that's shown" {
  play(() => {
    dig = small_dig()
    _ = dig.book(dig.director, march(2), crew(1, "crypt", 9, 11))
    _ = dig.book(dig.director, march(3), crew(1, "hall", 9, 11, blocks: true))
    tab = invited_member("ann").open_tab("/tombs/{dig.tomb_id}?date=2027-03-02")
    tab.click("Book work")
    tab.type("What's the work?", "Scaffolding")
    tab.type("Space", "Shaft")
    tab.click("This work blocks the way through")
    expect verdict(tab).starts_with("Blocking Shaft would shut in the crew that's in Crypt")
    tab.click("Next day")
    expect verdict(tab).starts_with("Hall is blocked from 09:00") and at_fault(tab) == ["Hall"]
    tab.click("Next day")
    tab.click("Book")
    expect dig.listed(march(4)) == ["ann: 2 in Shaft, 08:00–10:00"]
    expect dig.day(march(4)).entries[0].work.blocks
  })
}

test "a request that someone else overtakes is refused, and stays in its form" {
  play(() => {
    dig = small_dig()
    tab = invited_member("ann").open_tab("/tombs/{dig.tomb_id}?date=2027-03-02")
    tab.click("Crypt, 0 of 6")
    tab.type("What's the work?", "Tracing")
    tab.set_network(:late_request(5s))
    tab.click("Book")
    _ = dig.book(dig.director, march(2), crew(1, "shaft", 9, 12, blocks: true))
    tab.set_network(:ok)
    wait(1m)
    expect tab.has_text(css(".form-error"), "Shaft is blocked from 09:00 to 12:00")
    expect tab.value("What's the work?") == "Tracing" and dig.listed(march(2)).size == 1
  })
}

test "a crew can go in at once, and is booked once though the reply is lost" {
  play(() => {
    (dig, ann) = (small_dig(), invited_member("ann"))
    wait(7m)
    tab = ann.open_tab("/tombs/{dig.tomb_id}")
    tab.click("Annex, 0 of 5")
    tab.type("What's the work?", "Tracing")
    tab.set_network(:lost_reply(1))
    tab.click("Book")
    expect becomes_true(30s, () => tab.is_visible("1 crew"))
    expect dig.listed(march(1)) == ["ann: 2 in Annex, 11:07–13:00"]
  })
}

test "a form that's left open says when its time has passed, and a past day has none" {
  play(() => {
    dig = small_dig()
    wait(24h)
    tab = invited_member("ann").open_tab("/tombs/{dig.tomb_id}")
    tab.click("Book work")
    wait(30m + 15s)
    expect verdict(tab) == "That time has passed. In Egypt it's 11:30 on Tue 2 Mar."
    tab.click("Cancel")
    tab.click("Previous day")
    tab.click("Annex, 0 of 5")
    expect not tab.is_visible("Book work") and not tab.is_visible("Book")
  })
}

test "a request that's prevented can be moved or shrunk to fit with one press" {
  play(() => {
    dig = small_dig()
    _ = dig.book(dig.director, march(2), crew(3, "crypt", 9, 11))
    tab = dig.director.open_tab("/tombs/{dig.tomb_id}?date=2027-03-02")
    tab.click("Crypt, 3 of 6")
    tab.type("What's the work?", "Tracing")
    expect offers(tab) == ["07:00–09:00", "11:00–13:00", "A crew of 1"]
    (offer, booked) = each(
      ("11:00–13:00", "Director: 2 in Crypt, 11:00–13:00"),
      ("A crew of 1", "Director: 1 in Crypt, 08:00–10:00"),
    )

    tab.click(offer)
    tab.click("Book")
    expect dig.listed(march(2)).has(booked)
  })
}

// Presses a space's row in the timeline, which runs from 06:00 to 18:00.
fn press_timeline(tab: BrowserTab, space: Str, hour: F64) {
  track = css("[data-space={space}] .track")
  tab.point_at(track, tab.bounding_box(track).width * (hour - 6.0) / 12.0, 10.0)
  tab.pointer_down()
  tab.pointer_up()
}

test "a time that's pointed at starts a booking or moves it, and the next form starts afresh" {
  play(() => {
    dig = small_dig()
    tab = dig.director.open_tab("/tombs/{dig.tomb_id}?date=2027-03-02")
    tab.resize(1400, 1200)
    press_timeline(tab, "Annex", 13.7)
    expect tab.is_visible("Highest loads with this crew, 13:30–15:30")
    tab.type("What's the work?", "Tracing")
    press_timeline(tab, "Shaft", 7.2)
    tab.click("Book")
    expect dig.listed(march(2)) == ["Director: 2 in Shaft, 07:00–09:00"]
    tab.click("Book work")
    expect tab.value("What's the work?") == ""
    expect tab.is_visible("Highest loads with this crew, 08:00–10:00")
  })
}
