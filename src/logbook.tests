import test_tabs { BrowserTab, css }
import server/scenarios { kill, move_clock, start, wait }
import ../share/schedule { crew }
import ../share/site_time { march }
import ../share/work { Work }
import ./main { play }
import ./mission { add_people, check_out, small_dig, small_mission }
import ./people { invited_member }
import ./tombs

with scenarios, test_tabs

fn totals(tab: BrowserTab) -> List<Text> { tab.texts(css(".stats dd")) }

test "the logbook adds up finished work, for the days and the words that are asked for" {
  play(() => {
    (dig, ann) = (small_dig(), invited_member("ann"))
    _ = dig.book(ann, march(1), Work { ..crew(3, "crypt", 12, 13), to: 13 * 60 + 30 })
    _ = dig.book(dig.director, march(1), crew(2, "annex", 14, 17))
    _ = dig.book(ann, march(2), crew(4, "crypt", 7, 9))
    _ = dig.book(ann, march(2), crew(1, "hall", 10, 12))
    wait(24h)
    tab = ann.open_tab("/tombs/{dig.tomb_id}/logbook")
    expect totals(tab) == ["2", "3", "18.5"]
    expect tab.texts(css("tbody td:last-child")) == ["8.0", "6.0", "4.5"]
    tab.type(css("input[type=search]"), "crypt")
    wait(1s)
    expect totals(tab) == ["2", "2", "12.5"]
    tab.type("Last day", "2027-03-01")
    expect totals(tab) == ["1", "1", "4.5"]

    tab.click("Download")
    expect tab.downloads()[0].text().lines()[1]
      == "2027-03-01,12:00–13:30,Measuring,Crypt,Survey,ann,3,no,4.50,Not checked in,,,,,,,"
    tab.type("First day", "2027-03-02")
    expect totals(tab) == ["0", "0", "0.0"]
  })
}

test "a logbook has only its own tomb's work" {
  play(() => {
    dig = small_dig()
    _ = dig.book(dig.director, march(1), crew(2, "annex", 11, 12))
    other = dig.director.send(Server.tombs.add("KV 5"))
    wait(1h)
    expect dig.director.send(Server.logbook.of_tomb(dig.tomb_id, none, none)).lines.size == 1
    expect dig.director.send(Server.logbook.of_tomb(other, none, none)).lines.is_empty()
  })
}

// The cells of the logbook's only line, from its check-in on.
fn record(tab: BrowserTab) -> List<Text> { tab.texts(css("tbody td"))[7..].list() }

test "a crew's line has its head count and its own times, in whole minutes, once it's out" {
  play(() => {
    (dig, ann, _, _) = small_mission()
    key = dig.book(ann, march(1), Work { ..crew(4, "crypt", 11, 13), from: 11 * 60 + 15 })
    wait(20m + 50s)
    dig.check_in(ann, key, 3)
    wait(59m + 15s)
    check_out(ann, key)
    tab = ann.open_tab("/tombs/{dig.tomb_id}/logbook")
    expect record(tab) == ["Checked in", "3", "11:20 by ann", "", "12:20 by ann", "0", "3.0"]
    expect totals(tab) == ["1", "1", "3.0"] and tab.is_visible("11:15–12:20")
  })
}

test "an overdue crew's line says by how long, and who checked it out" {
  play(() => {
    (dig, ann, _, dee) = small_mission()
    key = dig.go_in(ann, crew(2, "crypt", 11, 12))
    wait(90m)
    check_out(dee, key)
    tab = ann.open_tab("/tombs/{dig.tomb_id}/logbook")
    expect record(tab) == ["Checked in", "2", "11:00 by ann", "", "12:30 by dee", "30", "3.0"]
  })
}

test "a crew that stayed overnight has no line until it's out, and then under its own date" {
  play(() => {
    (dig, ann, _, _) = small_mission()
    key = dig.go_in(ann, crew(3, "annex", 11, 12))
    move_clock(20h)
    expect dig.director.send(Server.logbook.of_tomb(dig.tomb_id, none, none)).lines.is_empty()
    check_out(dig.director, key)
    tab = ann.open_tab("/tombs/{dig.tomb_id}/logbook")
    expect record(tab)
      == ["Checked in", "3", "11:00 by ann", "", "Tue 2 Mar, 07:00 by Director", "1,140", "60.0"]
    tab.click("Download")
    expect tab.downloads()[0].text().trim().lines()[1]
      == "2027-03-01,11:00–12:00,Measuring,Annex,Survey,ann,3,no,60.00,Checked in,3,2027-03-01 11:00,ann,2027-03-02 07:00,Director,1140,"
  })
}

test "work that never checked in counts as booked, and can be filtered out" {
  has_company = each(false, true)
  play(() => {
    (dig, ann, bo, _) = small_mission()
    _ = dig.book(bo, march(1), crew(2, "annex", 11, 12))
    key = if has_company { some(dig.go_in(ann, crew(1, "hall", 11, 12))) } else { none }
    wait(1h)
    if key is some(it) { check_out(ann, it) }
    tab = ann.open_tab("/tombs/{dig.tomb_id}/logbook")
    expect tab.texts(css("tbody tr:has(.badge.warning) td"))[7..]
      == ["Not checked in", "", "", "", "", "", "2.0"]
    expect totals(tab)[2] == (if has_company { "3.0" } else { "2.0" })
    tab.click(css("button:not(th *)", text: "Check-in"))
    tab.click("Checked in")
    expect totals(tab)[2] == (if has_company { "1.0" } else { "0.0" })
  })
}

test "a crew that's out in its first minute is listed at once" {
  play(() => {
    (dig, ann, _, _) = small_mission()
    check_out(ann, dig.go_in(ann, crew(2, "annex", 11, 12)))
    expect record(ann.open_tab("/tombs/{dig.tomb_id}/logbook"))
      == ["Checked in", "2", "11:00 by ann", "", "11:00 by ann", "0", "0.0"]
  })
}

// ## Latecomers

test "a latecomer's hours count from the minute when they joined" {
  play(() => {
    (dig, ann, _, _) = small_mission()
    key = dig.go_in(ann, crew(4, "crypt", 11, 13), heads: 3)
    wait(30m + 40s)
    add_people(ann, key, 1)
    wait(59m + 25s)
    check_out(ann, key)
    tab = ann.open_tab("/tombs/{dig.tomb_id}/logbook")
    expect record(tab)
      == ["Checked in", "3", "11:00 by ann", "1 at 11:30 by ann", "12:30 by ann", "0", "5.5"]
    expect totals(tab) == ["1", "1", "5.5"]
  })
}

test "a line and the download list each addition in order, even after a restart" {
  play(() => {
    (dig, ann, _, dee) = small_mission()
    key = dig.go_in(ann, crew(5, "annex", 11, 14), heads: 1)
    for asker in [dee, copy ann] {
      wait(30m)
      add_people(asker, key, 2)
    }

    kill()
    start([])
    wait(1h)
    check_out(ann, key)
    tab = ann.open_tab("/tombs/{dig.tomb_id}/logbook")
    expect tab.texts(css(".joined-later li")) == ["2 at 11:30 by dee", "2 at 12:00 by ann"]
    expect totals(tab) == ["1", "1", "7.0"]
    tab.click("Download")
    [header, line] = tab.downloads()[0].text().trim().lines() else panic("there's one crew")
    expect header.ends_with(",Minutes overdue,Joined later")

    // A semicolon has the writer quote the whole row.
    expect line
      == `"2027-03-01","11:00–13:00","Measuring","Annex","Survey","ann","5","no","7.00","Checked in","1","2027-03-01 11:00","ann","2027-03-01 13:00","ann","0","2 at 11:30 by dee; 2 at 12:00 by ann"`
  })
}

test "latecomers' hours run on while their crew is overdue" {
  play(() => {
    (dig, ann, _, _) = small_mission()
    key = dig.go_in(ann, crew(5, "annex", 11, 12), heads: 2)
    wait(59m)
    add_people(ann, key, 2)
    wait(23m)
    check_out(ann, key)
    expect record(ann.open_tab("/tombs/{dig.tomb_id}/logbook"))
      == ["Checked in", "2", "11:00 by ann", "2 at 11:59 by ann", "12:22 by ann", "22", "3.5"]
  })
}

test "someone who never came has no hours, and nothing is listed as joined later" {
  play(() => {
    (dig, _, bo, _) = small_mission()
    key = dig.go_in(bo, crew(2, "hall", 11, 12), heads: 1)
    wait(30m)
    check_out(bo, key)
    expect record(bo.open_tab("/tombs/{dig.tomb_id}/logbook"))
      == ["Checked in", "1", "11:00 by bo", "", "11:30 by bo", "0", "0.5"]
  })
}
