// Scenes that each follow some work through several features, in the words that its people see.
import calls { Edit, Seen }
import test_tabs { css }
import server/scenarios { becomes_true, wait }
import ../share/schedule { crew }
import ../share/site_time { march }
import ./account { signed_in }
import ./bookings
import ./main { play }
import ./mission { Dig, add_people, check_out, small_mission }
import ./notices
import ./screens { inside_now, offers, open_booking, verdict, warnings }

with scenarios, test_tabs

// The cells of the logbook's only line, after its date.
fn logged(dig: Dig) -> Text {
  dig.director.open_tab("/tombs/{dig.tomb_id}/logbook").texts(css("tbody td"))[1..].join(" | ")
}

test "a checked-in crew's trade can be corrected until it's out, but its size can't" {
  play(() => {
    (dig, ann, _, _) = small_mission()
    key = dig.go_in(ann, crew(4, "crypt", 11, 13))
    wait(1h)
    expect dig.change(ann, key, (edit it) => it.crew = 3) fails e
      and e.message
        == "That work has begun, so only its end and its description can change. For anything else, end it and book again."
    dig.change(ann, key, (edit it) => it.trade = :excavation)
    wait(30m)
    check_out(ann, key)
    expect logged(dig)
      == "11:00–12:30 | Measuring | Crypt | Excavation | ann | 4 | Checked in | 4 | 11:00 by ann |  | 12:30 by ann | 0 | 6.0"
    expect dig.change(ann, key, (edit it) => it.trade = :survey) fails e
      and e.message == "That work is over, and stays in the logbook as it was."
  })
}

test "a no-show can't be ended in its first minute or canceled after it, and its leader is told" {
  play(() => {
    (dig, ann, _, dee) = small_mission()
    key = dig.book(ann, march(1), crew(3, "crypt", 11, 13))
    seen = Seen.of(dig.work(key))
    expect dee.send(Server.bookings.end_now(key, seen)) fails e
      and e.message == "That work hasn't begun. Cancel it instead."
    wait(25m)
    expect dee.send(Server.bookings.cancel(key, seen)) fails e
      and e.message == "That work has begun. If the crew is out, end it instead."
    dee.send(Server.bookings.end_now(key, seen))
    expect dig.listed(march(1)) == ["ann: 3 in Crypt, 11:00–11:25"]
    expect ann.send(Server.notices.mine()).map(it => it.text)
      == ["dee cut short your booking “Measuring” in TT 99 (Mon 1 Mar, 11:00–13:00)."]
  })
}

test "the warnings and an open form count two overdue crews, and then the one that's left" {
  set_time_limit(2m)
  play(() => {
    (dig, ann, bo, dee) = small_mission()
    anns = dig.go_in(ann, crew(4, "crypt", 11, 12), heads: 2)
    _ = dig.go_in(bo, crew(4, "annex", 11, 12))
    wait(30m)
    add_people(ann, anns, 1)
    wait(35m)
    tab = dee.open_tab("/tombs/{dig.tomb_id}")
    expect tab.texts(css(".overdue-warnings > :first-child")) == ["2 crews are overdue"]
    expect warnings(tab).size == 2

    tab.click("Book work")
    tab.type("Space", "Hall")
    tab.type("Crew size", "1")
    expect verdict(tab) == "This fits, and brings Hall to its limit."
    tab.type("Crew size", "2")
    expect verdict(tab)
      == "Hall allows 8 people in or beyond it. At 12:05 it already has 7, and this crew would make 9. ann's crew in Crypt is overdue."

    check_out(ann, anns)
    expect becomes_true(15s, () => warnings(tab).size == 1)
    expect tab.count(css(".overdue-warnings > strong")) == 0
    expect verdict(tab) == "This fits. Hall would have room for 2 more."
  })
}

test "work that began earlier is extended by the bookings alone, though a crew is overdue" {
  play(() => {
    (dig, ann, bo, _) = small_mission()
    _ = dig.go_in(ann, crew(2, "crypt", 11, 12))
    key = dig.book(bo, march(1), crew(1, "crypt", 12, 14))
    wait(65m)
    tab = open_booking(bo, key)
    tab.click("Change")
    tab.type("Until", "15:00")
    expect verdict(tab) == "This fits. Shaft would have room for 3 more."
    tab.click("Save")
    expect dig.listed(march(1))[1] == "bo: 1 in Crypt, 12:00–15:00"
  })
}

test "an overdue leader's new name is in the warning, and all through their line in the logbook" {
  play(() => {
    (dig, ann, _, dee) = small_mission()
    key = dig.go_in(ann, crew(3, "annex", 11, 12), heads: 2)
    wait(30m)
    add_people(ann, key, 1)
    wait(35m)
    _ = ann.send(Server.account.rename(Edit.of("ann", "Annika")))
    expect warnings(dee.open_tab("/"))
      == ["Overdue in TT 99: Annika's crew in Annex, 3 people, due out at 12:00 on Mon 1 Mar."]
    wait(5m)
    check_out(dee, key)
    expect logged(dig)
      == "11:00–12:00 | Measuring | Annex | Survey | Annika | 3 | Checked in | 2 | 11:00 by Annika | 1 at 11:30 by Annika | 12:10 by dee | 10 | 3.0"
  })
}

test "an overdue crew with an entrance of its own is in nobody's way" {
  play(() => {
    (dig, ann, bo, _) = small_mission()
    dig.alter("annex", (edit it) => it.entered_from = none)
    _ = dig.go_in(ann, crew(5, "annex", 11, 12))
    wait(65m)
    _ = dig.go_in(bo, crew(10, "stairs", 12, 13, blocks: true))
    expect inside_now(bo.open_tab("/")) == "15"
  })
}

test "the form offers nothing beyond a shaft that's blocked for the whole working day" {
  play(() => {
    (dig, ann, bo, _) = small_mission()
    _ = dig.book(ann, march(2), crew(1, "shaft", 6, 18, blocks: true))
    tab = bo.open_tab("/tombs/{dig.tomb_id}?date=2027-03-02")
    tab.click("Crypt, 0 of 6")
    expect tab.is_visible("Highest loads with this crew, 08:00–10:00")
    expect verdict(tab)
      == "Shaft is blocked from 06:00 to 18:00 for “Measuring”, so a crew in Crypt would be shut in."
    expect tab.is_visible("No other time in the working day fits.")
    expect offers(tab).is_empty() and tab.is_disabled("Book")
  })
}

test "the example in README.md runs as it's shown, on any day of the week" {
  set_time_limit(2m)
  days_later = each(0..7)
  play(() => {
    wait(24h * days_later)
    tab = signed_in("admin").open_tab("/")
    for label in ["Load a sample excavation", "Tomb of Nebseny", "Next day", "Book work"] {
      tab.click(label)
    }

    tab.type("What's the work?", "Tracing")
    tab.type("Space", "Burial chamber")
    tab.type("From", "17:00")
    tab.type("Until", "18:00")
    tab.type("Crew size", "6")
    expect verdict(tab) == "Burial shaft allows 5 people in or beyond it, and this crew has 6."
    expect offers(tab) == ["A crew of 5"]
    tab.click("A crew of 5")
    expect verdict(tab) == "This fits, and brings Burial shaft to its limit."
    tab.click("Book")
    expect tab.is_visible("17:00–18:00 · Burial chamber") and tab.is_visible("5 people · Director")
  })
}
