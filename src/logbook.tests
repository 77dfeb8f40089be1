import test_tabs { BrowserTab, css }
import server/scenarios { wait }
import ../share/schedule { crew }
import ../share/site_time { march }
import ../share/work { Work }
import ./account { joined }
import ./main { play }
import ./mission { small_dig }
import ./tombs

with scenarios, test_tabs

fn totals(tab: BrowserTab) -> List<Text> { tab.texts(css(".stats dd")) }

test "the logbook adds up finished work, for the days and the words that are asked for" {
  play(() => {
    (dig, ann) = (small_dig(), joined("ann"))
    _ = dig.book(ann, march(1), Work { ..crew(3, "crypt", 12, 13), to: 13 * 60 + 30 })
    _ = dig.book(dig.director, march(1), crew(2, "annex", 14, 17))
    _ = dig.book(ann, march(2), crew(4, "crypt", 7, 9))
    _ = dig.book(ann, march(2), crew(1, "hall", 10, 12))
    wait(24h)
    tab = ann.open_tab("/tombs/{dig.tomb_id}/logbook")
    expect totals(tab) == ["2", "3", "18.5"]
    expect tab.texts(css("tbody td:last-child")) == ["8.0", "6.0", "4.5"]
    tab.type(css("input[type=search]"), "crypt")
    wait(1s)
    expect totals(tab) == ["2", "2", "12.5"]
    tab.type("Last day", "2027-03-01")
    expect totals(tab) == ["1", "1", "4.5"]

    tab.click("Download")
    expect tab.downloads()[0].text().lines()[1]
      == "2027-03-01,12:00–13:30,Measuring,Crypt,Survey,ann,3,no,4.50"
    tab.type("First day", "2027-03-02")
    expect totals(tab) == ["0", "0", "0.0"]
  })
}

test "a logbook has only its own tomb's work" {
  play(() => {
    dig = small_dig()
    _ = dig.book(dig.director, march(1), crew(2, "annex", 11, 12))
    other = dig.director.send(Server.tombs.add("KV 5"))
    wait(1h)
    expect dig.director.send(Server.logbook.of_tomb(dig.tomb_id, none, none)).lines.size == 1
    expect dig.director.send(Server.logbook.of_tomb(other, none, none)).lines.is_empty()
  })
}
