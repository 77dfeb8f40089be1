// Names that are written from right to left, in the app's English sentences.
import calls { Edit, Seen }
import test_tabs { BrowserTab, css }
import server/scenarios { TestClient, move_clock, wait }
import ../share/schedule { crew }
import ../share/site_time { march }
import ../share/work { Work }
import ./account
import ./bookings
import ./crews
import ./isolation { loose_arabic, without_marks }
import ./main { play }
import ./mission { Dig, add_people, check_out, small_mission }
import ./notices
import ./sample { in_the_shrine, sample_with_ann_inside }
import ./screens { open_booking }
import ./tombs

with scenarios, test_tabs

const tomb = "مقبرة سنفر"
const shaft = "البئر"
const crypt = "غرفة الدفن"
const ahmed = "أحمد علي"
const job = "ترميم الجدار"

fn rename(person: TestClient, name: Str) {
  _ = person.send(Server.account.rename(Edit.of(person.send(Server.account.my_name()), name)))
}

// The small mission, in which Ann, the tomb, Shaft and Crypt have Arabic names.
fn arabic_mission() -> (Dig, TestClient, TestClient, TestClient) {
  (dig, ann, bo, dee) = small_mission()
  _ = dig.director.send(Server.tombs.rename(dig.tomb_id, Edit.of("TT 99", tomb)))
  dig.alter("shaft", (edit it) => it.name = shaft)
  dig.alter("crypt", (edit it) => it.name = crypt)
  rename(ann, ahmed)
  (dig, ann, bo, dee)
}

// Whether the browser draws these from left to right, each clear of the next, or on a later line.
fn are_in_order(tab: BrowserTab, within: Str, pieces: [Str]) -> Bool {
  boxes = pieces.map(it => tab.bounding_box(css("{within} :not(:has(*))", text: it)))
  List
    .filled_by(boxes.size - 1, i => (boxes[i], boxes[i + 1]))
    .all(
      ((left, right)) => left.x + left.width <= right.x + 0.5
        or left.y + left.height <= right.y + 0.5
    )
}

test "the overdue warning has the tomb, the leader, the space and the people, in that order" {
  play(() => {
    (dig, ann, _, _) = arabic_mission()
    _ = dig.go_in(ann, crew(3, "crypt", 11, 12))
    wait(65m)
    expect are_in_order(ann.open_tab("/"), ".overdue-warning", [tomb, ahmed, crypt, "3 people"])
  })
}

test "the way in has a shaft before its chamber" {
  play(() => {
    (dig, ann, _, _) = arabic_mission()
    tab = open_booking(ann, dig.go_in(ann, crew(3, "crypt", 11, 12)))
    tab.resize(900, 800)
    expect are_in_order(tab, ".facts dd", ["Stairs", "Hall", shaft, crypt])
  })
}

test "a repeat has its space before its hours" {
  play(() => {
    (dig, ann, _, _) = arabic_mission()
    tab = open_booking(ann, dig.go_in(ann, crew(3, "crypt", 11, 12)))
    tab.click("Repeat")
    expect are_in_order(tab, "dialog hgroup p", [crypt, "11:00–12:00"])
  })
}

// ## Every screen and every message

// All of a screen's Arabic is set apart, by an element or by marks, and so is its tooltips'.
fn check_screen(tab: BrowserTab) {
  set_apart = loose_arabic(tab.texts(css("bdi, [dir=auto], .avatar")).join(""))
  expect loose_arabic(tab.texts(css("body")).join("")) == set_apart
  expect loose_arabic(tab.title()) == "" and tab.count(css("input:not([type], [dir=auto])")) == 0
  for name in [tomb, shaft, crypt, ahmed, job] {
    expect tab.count(css("[data-tip*='{name}']"))
      == tab.count(css("[data-tip*='\u{2068}{name}\u{2069}']"))
  }
}

fn work(size: Int, short_id: Str, from_hour: Int, to_hour: Int, blocks: Bool = false) -> Work {
  Work { ..crew(size, short_id, from_hour, to_hour, blocks: blocks), purpose: job }
}

test "no screen, form, question or notice has a name loose in it" {
  set_time_limit(5m)
  play(() => {
    (dig, ann, _, _) = arabic_mission()
    rename(dig.director, "منى")
    finished = dig.go_in(dig.director, work(2, "crypt", 11, 12), heads: 1)
    add_people(dig.director, finished, 1)
    check_out(dig.director, finished)
    _ = dig.go_in(ann, work(2, "crypt", 11, 12))
    wait(65m)
    inside = dig.go_in(dig.director, work(2, "shaft", 12, 14), heads: 1)
    later = dig.book(dig.director, march(2), work(3, "crypt", 8, 9))
    blocker = dig.book(ann, march(3), work(1, "shaft", 8, 9, blocks: true))
    here: Text = "/tombs/{dig.tomb_id}"
    tours: List<(Text, List<Text>)> = [
      ("/", []),
      (
        "{here}?booking={inside.id}",
        [css(".check-out"), "Not yet", css(".checked-in :not(.check-out):is(button)")],
      ),
      (here, ["Book work", css("g.space[aria-label^='Annex']")]),
      (
        "{here}?date=2027-03-02&booking={later.id}",
        ["Repeat", "Cancel", "Cancel booking", "Keep it", "Change"],
      ),
      ("{here}/week", []),
      ("{here}/logbook", []),
      (
        "{here}/plan",
        [css("g.space[aria-label^='{crypt}']"), "Remove this space", "Cancel", "Add a space"],
      ),
      ("{here}/plan", ["Rename or remove", "Remove this tomb"]),
      ("/people", []),
      ("/account", []),
    ]

    for (address, clicks) in tours {
      tab = dig.director.open_tab(address)
      check_screen(tab)
      for target in clicks {
        tab.click(target)
        check_screen(tab)
      }

      tab.close()
    }

    dig.director.send(Server.bookings.cancel(blocker, Seen.of(dig.work(blocker))))
    tab = ann.open_tab("/")
    expect tab.count(css(".notice[role=status]")) == 1
    check_screen(tab)
  })
}

fn check_refusal(request: fn() fails calls.CallError) {
  expect request() fails e
    and loose_arabic(e.message) == ""
    and loose_arabic(without_marks(e.message)) != ""
}

test "no refusal has a name loose in it" {
  play(() => {
    (dig, ann, bo, _) = arabic_mission()
    dig.alter("annex", (edit it) => it.name = "المخزن")
    _ = dig.go_in(ann, work(3, "crypt", 11, 12))
    _ = dig.book(bo, march(1), work(2, "shaft", 12, 13, blocks: true))
    _ = dig.book(ann, march(1), work(1, "annex", 13, 14))
    wait(1h)
    check_refusal(() => _ = dig.book(bo, march(2), work(5, "crypt", 8, 9)))
    check_refusal(() => _ = dig.book(bo, march(1), work(1, "crypt", 12, 13)))
    check_refusal(() => _ = dig.book(bo, march(1), work(1, "shaft", 12, 13)))
    check_refusal(() => _ = dig.book(bo, march(1), work(1, "hall", 13, 14, blocks: true)))
    for limit in 0..=3 {
      check_refusal(() => dig.alter("shaft", (edit it) => it.limit = limit))
    }

    for short_id in ["shaft", "crypt", "annex"] { check_refusal(() => dig.remove_space(short_id)) }
  })
}

test "nor has the refusal to remove a sample, or the notice that it has gone" {
  play(() => {
    (director, ann, key) = sample_with_ann_inside()
    rename(ann, ahmed)
    rename(director, "منى")
    seen = Seen.of(director.send(Server.tombs.one(key.tomb_id)).plan)
    remove = Server.tombs.remove(key.tomb_id, seen, 2)
    check_refusal(() => director.send(remove))
    ann.send(Server.crews.check_in(key, Seen.of(in_the_shrine()), 1))
    wait(3h)
    check_refusal(() => director.send(remove))
    check_out(ann, key)
    director.send(remove)
    expect ann.send(Server.notices.mine()).map(it => loose_arabic(it.text)) == [""]
  })
}

test "what's saved, searched and downloaded has the names just as they were typed" {
  play(() => {
    (dig, ann, bo, _) = arabic_mission()
    _ = dig.book(bo, march(1), crew(1, "annex", 11, 12))
    tab = ann.open_tab("/tombs/{dig.tomb_id}")
    tab.click("Book work")
    tab.type("What's the work?", job)
    tab.click("Book")
    expect dig.listed(march(1))[1] == "{ahmed}: 2 in {crypt}, 11:00–13:00"
    move_clock(2h)
    tab.visit("/tombs/{dig.tomb_id}/logbook")
    tab.type(css("input[type=search]"), crypt)
    tab.click("Download")
    expect tab.downloads()[0].text().trim().lines()[1..] == [
      "2027-03-01,11:00–13:00,{job},{crypt},Conservation,{ahmed},2,no,4.00,Not checked in,,,,,,,",
    ]
  })
}
