import calls { Seen }
import test_tabs { BrowserTab, css }
import server/scenarios { TestClient, wait }
import ../share/schedule { crew }
import ../share/site_time { march }
import ./account { signed_in }
import ./bookings
import ./calendar { BookingKey }
import ./crews
import ./logbook
import ./main { play }
import ./mission { check_out }
import ./notices
import ./people { invited_member }
import ./races { race, rival }
import ./tombs

test "only the director loads the sample, and only once" with scenarios, test_tabs {
  play(() => {
    (director, ann) = (signed_in("admin"), invited_member("ann"))
    expect not ann.open_tab("/").is_visible("Load a sample excavation")
    expect ann.send(Server.sample.load()) fails e and e.kind is :forbidden
    tab = director.open_tab("/")
    tab.click("Load a sample excavation")
    expect tab.texts(css(".tomb-card h2")) == ["Tomb of Nebseny", "Shaft tomb 7"]
    expect tab.texts(css(".head-count strong")) == ["0", "0"]
    expect tab.count(css(".tomb-card:first-child .badge", text: "Expected")) == 4
    expect director.send(Server.sample.load()) fails e and e.kind is :invalid
  })
}

test "a sample can be removed after it has been tried, and leaves no work"
    with scenarios, test_tabs {
  play(() => {
    director = signed_in("admin")
    director.send(Server.sample.load())
    wait(3h)
    for id in ["nebseny", "shaft_tomb"] {
      tab = director.open_tab("/tombs/{id}/plan")
      for button in ["Rename or remove", "Remove this tomb", "Remove"] { tab.click(button) }
      expect tab.is_visible("No tombs yet") == (id == "shaft_tomb")
    }

    director.send(Server.sample.load())
    expect director.send(Server.logbook.of_tomb("nebseny", none, none)).lines.is_empty()
  })
}

// Loads the sample, and has Ann book 2 in the shrine for 11:00–13:00, today and tomorrow.
pub fn sample_with_ann_inside() -> (TestClient, TestClient, BookingKey) {
  (director, ann) = (signed_in("admin"), invited_member("ann"))
  director.send(Server.sample.load())
  ids = [1, 2].map(day => ann.send(Server.bookings.book("nebseny", march(day), in_the_shrine())))
  wait(30m)
  (director, ann, BookingKey { tomb_id: "nebseny", date: march(1), id: ids[0] })
}

pub fn in_the_shrine() -> Work { crew(2, "shrine", 11, 13) }

fn ask_to_remove(director: TestClient) -> BrowserTab {
  tab = director.open_tab("/tombs/nebseny/plan")
  for button in ["Rename or remove", "Remove this tomb"] { tab.click(button) }
  tab
}

test "a sample isn't removed while someone else's crew is inside" with scenarios, test_tabs {
  play(() => {
    (director, ann, _) = sample_with_ann_inside()
    week = director.send(Server.calendar.week("nebseny", none))
    tab = ask_to_remove(director)
    tab.click("Remove")
    expect tab.is_visible(
      "ann has a crew in Statue shrine until 13:00, so this tomb can't be removed yet."
    )
    expect director.send(Server.calendar.week("nebseny", none)) == week
    expect ann.send(Server.notices.mine()).is_empty()
  })
}

test "the director is told how much of other people's work will go, and its leader is told once"
    with scenarios, test_tabs {
  play(() => {
    (director, ann, key) = sample_with_ann_inside()
    ann.send(Server.bookings.end_now(key, Seen.of(in_the_shrine())))
    tab = ask_to_remove(director)
    expect tab.screen().contains("2 of other people's bookings will go")
    tab.click("Remove")
    expect tab.texts(css(".tomb-card h2")) == ["Shaft tomb 7"]
    expect ann.send(Server.notices.mine()).map(it => it.text)
      == ["Director removed Tomb of Nebseny, and with it 2 bookings of yours."]
    expect director.send(Server.notices.mine()).is_empty()
  })
}

test "a sample isn't removed if others have booked in it since the director was asked"
    with scenarios, test_tabs {
  play(() => {
    (director, ann, _) = sample_with_ann_inside()
    bo = invited_member("bo")
    wait(48h)
    tab = ask_to_remove(director)
    _ = bo.send(Server.bookings.book("nebseny", march(20), in_the_shrine()))
    tab.click("Remove")
    expect tab.screen().contains("have changed since you were asked")
    expect ann.send(Server.notices.mine()).is_empty()
    tab.click("Remove this tomb")
    expect tab.screen().contains("3 of other people's bookings will go")
    tab.click("Remove")
    expect [ann, bo].map(it => it.send(Server.notices.mine()).map(notice => notice.text)) == [
      ["Director removed Tomb of Nebseny, and with it 2 bookings of yours."],
      ["Director removed Tomb of Nebseny, and with it 1 booking of yours."],
    ]
  })
}

test "of a crew that goes in and a removal that arrive at once, exactly one succeeds"
    with scenarios {
  play(() => {
    (director, ann) = (signed_in("admin"), invited_member("ann"))
    director.send(Server.sample.load())
    seen = Seen.of(director.send(Server.tombs.one("nebseny")).plan)
    replies = race([
      rival(director, Server.tombs.remove("nebseny", seen, 0)),
      rival(ann, Server.bookings.book("nebseny", march(1), in_the_shrine())),
    ])
    expect replies.count(reply => reply.status() < 300) == 1
    expect replies[1].status() == 404 or replies[0].contains("ann has a crew in Statue shrine")
  })
}

test "a sample isn't removed while anyone is checked in, even the director" with scenarios {
  play(() => {
    director = signed_in("admin")
    director.send(Server.sample.load())
    entry = director.send(Server.calendar.day("nebseny", none)).entries
        .first_where(it => it.space_name == "Burial chamber")
      else panic("the sample has it")
    director.send(Server.crews.check_in(entry.key, Seen.of(entry.work), 3))
    seen = Seen.of(director.send(Server.tombs.one("nebseny")).plan)
    for later in [30m, 1h] {
      wait(later)
      expect director.send(Server.tombs.remove("nebseny", seen, 0)) fails e
        and e.message
          == "Director's crew is checked in to Burial chamber, so this tomb can't be removed yet."
    }

    check_out(director, entry.key)
    director.send(Server.tombs.remove("nebseny", seen, 0))
  })
}
