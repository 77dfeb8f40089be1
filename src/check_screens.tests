// Checking in and out, as the mission's people see it.
import test_tabs { BrowserTab, css, open_tab }
import server/scenarios { becomes_true, kill, move_clock, start, wait }
import ../share/schedule { crew }
import ../share/site_time { march }
import ../share/work { Work }
import ./main { play }
import ./mission { add_people, check_out, small_dig, small_mission }
import ./people { invited }
import ./screens { figures, inside_now, open_booking, verdict, warnings }

with scenarios, test_tabs

fn badges(tab: BrowserTab, within: Str) -> List<Text> { tab.texts(css("{within} .badge")) }

test "a leader checks in and out from the first screen, which counts only who's checked in" {
  play(() => {
    (dig, ann, bo, _) = small_mission()
    _ = dig.book(ann, march(1), Work { ..crew(4, "crypt", 11, 13), from: 11 * 60 + 15 })
    wait(14m)
    (tab, watching) = (ann.open_tab("/"), bo.open_tab("/"))
    expect tab.count(css(".check-in")) == 0
    wait(65s)
    expect inside_now(tab) == "0" and badges(tab, ".tomb-card") == ["Expected"]
    expect badges(watching, ".tomb-card") == ["Expected"] and watching.count(css(".check-in")) == 0

    expect tab.value("Head count of ann's crew in Crypt") == "4"
    tab.type("Head count of ann's crew in Crypt", "3")
    tab.click("Check in ann's crew in Crypt")
    expect inside_now(tab) == "3" and badges(tab, ".tomb-card") == ["Inside now"]
    expect tab.texts(css(".tomb-card li small")) == ["3 of 4 people · ann"]
    expect becomes_true(15s, () => inside_now(watching) == "3")
    expect watching.count(css(".check-out")) == 0

    tab.click("Check out ann's crew in Crypt")
    tab.click("Not yet")
    expect inside_now(tab) == "3"
    tab.click("Check out ann's crew in Crypt")
    tab.click("Yes, check out")
    expect inside_now(tab) == "0" and tab.count(css(".badge")) == 0
    expect tab.is_visible("You have nothing booked. Open a tomb to book a space.")
  })
}

test "a deputy checks a crew in and out from its booking, and sees why that's refused" {
  play(() => {
    (dig, ann, bo, dee) = small_mission()
    _ = dig.go_in(ann, crew(3, "crypt", 11, 12))
    key = dig.book(bo, march(1), crew(2, "shaft", 12, 13))
    wait(1h)
    tab = open_booking(dee, key)
    tab.click("Check in bo's crew in Shaft")
    expect tab.has_text(css(".check-in"), "ann's crew in Crypt is overdue.")
    tab.type("Head count of bo's crew in Shaft", "1")
    tab.click("Check in bo's crew in Shaft")
    expect tab.texts(css(".facts dd"))[1..3] == ["2 people, led by bo", "1 person"]
    expect tab.texts(css("aside button:not(.icon)")) == ["Add people", "Check out"]
    tab.click("Check out bo's crew in Shaft")
    tab.click("Yes, check out")
    expect tab.is_visible("12:00–12:01") and tab.texts(css("aside button:not(.icon)")).is_empty()
  })
}

test "the head count that's offered follows the booking" {
  play(() => {
    (dig, ann, _, _) = small_mission()
    key = dig.book(ann, march(1), crew(2, "annex", 11, 12))
    tab = dig.director.open_tab("/")
    dig.change(ann, key, (edit it) => it.crew = 4)
    expect becomes_true(15s, () => tab.value("Head count of ann's crew in Annex") == "4")
  })
}

test "a crew that has stayed overnight is still inside, and still its leader's work" {
  play(() => {
    (dig, ann, _, _) = small_mission()
    _ = dig.go_in(ann, crew(3, "annex", 11, 12))
    _ = dig.book(ann, march(2), crew(1, "hall", 8, 9))
    move_clock(20h)
    tab = ann.open_tab("/")
    expect inside_now(tab) == "3" and tab.is_visible("due Mon 1 Mar, 12:00")
    expect badges(tab, ".tomb-card") == ["Overdue"] and badges(tab, ".my-work") == ["Overdue"]
    expect tab.texts(css(".my-work h3")) == ["Mon 1 Mar", "Today"]
    tab.click("Check out ann's crew in Annex")
    tab.click("Yes, check out")
    expect inside_now(tab) == "0" and tab.texts(css(".my-work h3")) == ["Today"]
  })
}

test "a change to a checked-in crew says when it would check it out, and when it's overdue" {
  play(() => {
    (dig, ann, _, _) = small_mission()
    tab = open_booking(ann, dig.go_in(ann, crew(3, "annex", 11, 12)))
    tab.click("Change")
    expect ["Space", "From", "Crew size"].all(field => tab.is_disabled(field))
    tab.type("Until", "11:15")
    wait(15m + 15s)
    expect verdict(tab) == "This ends the work now, so saving it checks the crew out."
    wait(45m)
    expect verdict(tab).starts_with("That crew is overdue") and tab.is_disabled("Save")
  })
}

const anns_warning =
  "Overdue in TT 99: ann's crew in Crypt, 2 people, due out at 12:00 on Mon 1 Mar."

test "every screen that's left open warns of an overdue crew, until it's checked out" {
  set_time_limit(5m)
  play(() => {
    (dig, ann, bo, dee) = small_mission()
    key = dig.book(ann, march(1), crew(3, "crypt", 11, 12))
    dig.check_in(ann, key, 2)
    _ = dig.go_in(dee, crew(1, "hall", 11, 13))
    _ = dig.book(bo, march(1), crew(2, "annex", 11, 12))
    wait(59m)
    sections = ["", "/week", "/logbook", "/plan"].map(it => "/tombs/{dig.tomb_id}{it}")
    tabs =
      (sections + ["/", "/people", "/account", "/tombs/gone"]).map(it => dig.director.open_tab(it))

    wait(45s)
    expect tabs.all(tab => warnings(tab).is_empty())
    wait(20s)
    for tab in tabs { expect warnings(tab) == [anns_warning] }
    expect warnings(open_tab("/", browser: "stranger")).is_empty()
    check_out(dee, key)
    expect becomes_true(15s, () => tabs.all(tab => warnings(tab).is_empty()))
  })
}

test "the warning outlasts its leader's account, a restart and midnight, and leads to the booking" {
  play(() => {
    (dig, (ann, ann_id)) = (small_dig(), invited("ann"))
    _ = dig.go_in(ann, crew(2, "crypt", 11, 12))
    dig.director.send(Server.people.set_disabled(ann_id, true))
    kill()
    start([])
    move_clock(20h)
    tab = dig.director.open_tab("/")
    expect warnings(tab) == [anns_warning] and inside_now(tab) == "2"
    tab.click("ann's crew in Crypt")
    tab.click("Check out ann's crew in Crypt")
    tab.click("Yes, check out")
    expect warnings(tab).is_empty()
  })
}

test "today's diagram keeps its booked loads, and adds who's checked in and who's overdue" {
  play(() => {
    (dig, ann, bo, _) = small_mission()
    key = dig.book(ann, march(1), crew(4, "crypt", 11, 12))
    tab = bo.open_tab("/tombs/{dig.tomb_id}")
    expect tab.count(css(".tag")) == 0 and tab.screen().contains("Nobody is checked in now.")
    dig.check_in(ann, key, 3)
    _ = dig.go_in(bo, crew(2, "annex", 11, 13))
    expect becomes_true(15s, () => tab.is_visible("Annex, 2 of 5, 2 checked in"))
    expect figures(tab) == "6 of 10, 6 of 8, 4 of 4, 4 of 6, 2 of 5"
    expect tab.texts(css(".tag")) == [5, 5, 3, 3, 2].map(it => "{it} checked in")

    move_clock(1h)
    wait(15s)
    expect figures(tab) == "2 of 10, 2 of 8, 0 of 4, 0 of 6, 2 of 5"
    expect tab.texts(css(".tag.overdue")) == ["3 in · overdue"]
    expect tab.is_visible("Crypt, 0 of 6, 3 checked in, a crew is overdue")
    expect tab.texts(css("[data-space=Crypt] .load[aria-label$='11:00 to 12:00']")) == ["4"]
    tab.click("Book work")
    expect tab.count(css(".tag")) == 5
    tab.click("Next day")
    expect tab.count(css(".tag")) == 0

    move_clock(19h)
    wait(15s)
    expect tab.texts(css(".tag.overdue")) == ["3 in · overdue", "2 in · overdue"]
  })
}

// ## Latecomers

const how_many = "How many are going in now?"

fn sizes(tab: BrowserTab) -> List<Text> { tab.texts(css(".tomb-card li small, .crew small")) }

test "a leader adds a latecomer from the first screen, and every count follows" {
  set_time_limit(2m)
  play(() => {
    (dig, ann, bo, _) = small_mission()
    _ = dig.go_in(ann, crew(4, "crypt", 11, 13), heads: 3)
    wait(30m)
    (tab, day) = (ann.open_tab("/"), bo.open_tab("/tombs/{dig.tomb_id}"))
    expect sizes(tab) == ["3 of 4 people · ann", "3 of 4 people · TT 99"]
    expect sizes(day) == ["3 of 4 people · ann"]
    expect bo.open_tab("/").count(css(".checked-in")) == 0

    tab.click("Add people to ann's crew in Crypt")
    expect tab.value(how_many) == "1" and tab.attribute(how_many, "max") == "1"
    tab.click("Add")
    expect inside_now(tab) == "4" and tab.count(css("dialog[open]")) == 0
    expect sizes(tab) == ["4 people · ann", "4 people · TT 99"]
    expect tab.texts(css(".checked-in button")) == ["Check out"]
    expect becomes_true(15s, () => day.is_visible("Shaft, 4 of 4, 4 checked in"))
    expect sizes(day) == ["4 people · ann"]

    wait(1h)
    tab.click("Check out ann's crew in Crypt")
    tab.click("Yes, check out")
    expect inside_now(tab) == "0"
  })
}

test "a deputy adds people from the booking, more than once, until its end" {
  set_time_limit(2m)
  play(() => {
    (dig, ann, _, dee) = small_mission()
    key = dig.book(ann, march(1), crew(5, "annex", 11, 12))
    tab = open_booking(dee, key)
    expect tab.count(css(".checked-in")) == 0
    dig.check_in(ann, key, 1)
    wait(59m)
    for (most, added, total) in [("4", "2", "3 people"), ("2", "1", "4 people")] {
      tab.click("Add people to ann's crew in Annex")
      expect tab.value(how_many) == "1" and tab.attribute(how_many, "max") == most
      tab.type(how_many, added)
      tab.click("Add")
      expect tab.texts(css(".facts dd"))[1..3] == ["5 people, led by ann", total]
    }

    tab.click("Add people to ann's crew in Annex")
    wait(75s)
    tab.click("Add")
    expect tab.has_text(css("dialog[open]"), "it's too late to add people.")
    tab.click("Cancel")
    expect tab.texts(css(".checked-in button")) == ["Check out"]
    expect warnings(tab)
      == ["Overdue in TT 99: ann's crew in Annex, 4 people, due out at 12:00 on Mon 1 Mar."]
    tab.click("Back to all crews")
    expect sizes(tab) == ["4 of 5 people · ann"]
    check_out(ann, key)
    expect becomes_true(15s, () => sizes(tab) == ["5 people · ann"])
  })
}

test "whoever is second to add the last person is told so, whether or not their screen has caught up" {
  delay = each(0s, 15s)
  play(() => {
    (dig, ann, _, dee) = small_mission()
    key = dig.go_in(ann, crew(3, "annex", 11, 12), heads: 2)
    tab = dee.open_tab("/")
    tab.click("Add people to ann's crew in Annex")
    add_people(ann, key, 1)
    wait(delay)
    tab.click("Add")
    wait(15s)
    expect tab.has_text(css("dialog[open]"), "The whole crew is already in.")
    expect inside_now(tab) == "3"
  })
}

test "an addition whose reply is lost is counted once" {
  play(() => {
    (dig, ann, _, _) = small_mission()
    _ = dig.go_in(ann, crew(5, "annex", 11, 12), heads: 1)
    tab = ann.open_tab("/")
    tab.click("Add people to ann's crew in Annex")
    tab.set_network(:lost_reply(1))
    tab.click("Add")
    wait(1m)
    expect inside_now(tab) == "2" and tab.count(css("dialog[open]")) == 0
  })
}
