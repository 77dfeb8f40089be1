import calls { Edit }
import test_tabs { BrowserTab, css }
import server/scenarios { becomes_true, wait }
import ../share/schedule { crew }
import ../share/site_time { march }
import ./bookings
import ./main { play }
import ./mission { small_dig }
import ./people { invited, invited_member }
import ./screens { figures, open_booking, verdict }

with scenarios, test_tabs

fn buttons(tab: BrowserTab) -> List<Text> { tab.texts(css("aside > div button")) }

test "a booking shows its way in, and its leader can enlarge it without being in their own way" {
  play(() => {
    (dig, ann) = (small_dig(), invited_member("ann"))
    _ = dig.book(ann, march(2), crew(3, "crypt", 9, 11))
    _ = dig.book(dig.director, march(2), crew(2, "annex", 10, 12))
    tab = ann.open_tab("/tombs/{dig.tomb_id}?date=2027-03-02")
    tab.click(css("[data-space=Crypt] .bar"))
    expect tab.texts(css(".facts dd"))
      == ["09:00–11:00", "3 people, led by ann", "Survey", "Stairs → Hall → Shaft → Crypt"]
    expect figures(tab) == "5 of 10, 5 of 8, 3 of 4, 3 of 6, 2 of 5"

    tab.click("Change")
    tab.type("Crew size", "5")
    expect tab.is_disabled("Save")
    tab.type("Crew size", "4")
    expect verdict(tab) == "This fits, and brings Shaft to its limit."
    tab.type("From", "07:00")
    tab.click("Save")
    expect tab.is_visible("4 people, led by ann")
    expect dig.listed(march(2))[0] == "ann: 4 in Crypt, 07:00–09:00"

    tab.click("Cancel booking")
    tab.click("Yes, cancel it")
    expect tab.is_visible("1 crew") and not tab.is_visible("That booking has been canceled.")
  })
}

test "a crew that's inside can only stay longer or come out" {
  play(() => {
    (dig, ann) = (small_dig(), invited_member("ann"))
    key = dig.book(ann, march(1), crew(3, "crypt", 11, 13))
    _ = dig.book(dig.director, march(1), crew(1, "shaft", 14, 15, blocks: true))
    wait(40m)
    tab = open_booking(ann, key)
    tab.click("Change")
    expect ["Space", "From", "Crew size"].all(field => tab.is_disabled(field))
    tab.type("Until", "14:15")
    expect verdict(tab).starts_with("Shaft is blocked from 14:00")
    tab.type("Until", "14:00")
    tab.click("Save")
    expect tab.is_visible("11:00–14:00")
    tab.click("End now")
    tab.click("Yes, end it")
    expect tab.is_visible("11:00–11:40") and not tab.is_visible("Expected")
    expect buttons(tab) == ["Repeat"]
  })
}

test "a later end that's been chosen is still saved if the crew goes in meanwhile" {
  play(() => {
    dig = small_dig()
    key = dig.book(dig.director, march(1), crew(2, "annex", 12, 13))
    wait(59m)
    tab = open_booking(dig.director, key)
    tab.click("Change")
    tab.type("From", "12:30")
    tab.type("Until", "15:00")

    // Like the start, these can't change once the crew is inside, so they go back to what's booked.
    tab.type("Space", "Crypt")
    tab.type("Crew size", "4")
    tab.click("This work blocks the way through")
    wait(3m)
    tab.click("Save")
    expect dig.listed(march(1)) == ["Director: 2 in Annex, 12:00–15:00"]
  })
}

test "a leader who was extending their work is told if it ends before they save" {
  play(() => {
    dig = small_dig()
    key = dig.book(dig.director, march(1), crew(2, "annex", 11, 12))
    wait(58m)
    tab = open_booking(dig.director, key)
    tab.click("Change")
    tab.type("Until", "15:00")
    wait(3m)
    expect verdict(tab).starts_with("This booking ended at 12:00") and tab.is_disabled("Save")
  })
}

test "a member can only read another's booking, and a deputy can cancel it" {
  play(() => {
    (dig, (deputy, _)) = (small_dig(), invited("dee", :deputy))
    key = dig.book(dig.director, march(2), crew(3, "crypt", 9, 11))
    (reading, deciding) = (open_booking(invited_member("bo"), key), open_booking(deputy, key))
    expect buttons(reading).is_empty() and buttons(deciding) == ["Cancel booking"]
    deciding.click("Cancel booking")
    deciding.click("Yes, cancel it")
    expect becomes_true(15s, () => reading.is_visible("That booking has been canceled."))
  })
}

test "a booking that changes while a deputy is deciding isn't canceled" {
  play(() => {
    (dig, ann) = (small_dig(), invited_member("ann"))
    (work, moved) = (dig.placed(crew(3, "crypt", 9, 11)), dig.placed(crew(3, "annex", 9, 11)))
    key = dig.book(ann, march(2), work)
    tab = open_booking(dig.director, key)
    tab.click("Cancel booking")
    _ = ann.send(Server.bookings.change(key, Edit.of(work, moved)))
    wait(15s)
    tab.click("Yes, cancel it")
    expect dig.listed(march(2)) == ["ann: 3 in Annex, 09:00–11:00"]
  })
}
