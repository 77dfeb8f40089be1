// Names that are written from right to left, in the app's English sentences.
import calls { Edit }
import test_tabs { BrowserTab, css }
import server/scenarios { TestClient, wait }
import ../share/schedule { crew }
import ./account
import ./booking_details { open_booking }
import ./main { play }
import ./mission { Dig, small_mission }
import ./tombs

with scenarios, test_tabs

const tomb = "مقبرة سنفر"
const shaft = "البئر"
const crypt = "غرفة الدفن"
const ahmed = "أحمد علي"

fn rename(person: TestClient, name: Str) {
  _ = person.send(Server.account.rename(Edit.of(person.send(Server.account.my_name()), name)))
}

// The small mission, in which Ann, the tomb, Shaft and Crypt have Arabic names.
fn arabic_mission() -> (Dig, TestClient, TestClient, TestClient) {
  (dig, ann, bo, dee) = small_mission()
  _ = dig.director.send(Server.tombs.rename(dig.tomb_id, Edit.of("TT 99", tomb)))
  dig.alter("shaft", (edit it) => it.name = shaft)
  dig.alter("crypt", (edit it) => it.name = crypt)
  rename(ann, ahmed)
  (dig, ann, bo, dee)
}

// Whether the browser draws these from left to right, each clear of the next, or on a later line.
fn are_in_order(tab: BrowserTab, within: Str, pieces: [Str]) -> Bool {
  boxes = pieces.map(it => tab.bounding_box(css("{within} :not(:has(*))", text: it)))
  List
    .filled_by(boxes.size - 1, i => (boxes[i], boxes[i + 1]))
    .all(
      ((left, right)) => left.x + left.width <= right.x + 0.5
        or left.y + left.height <= right.y + 0.5
    )
}

test "the overdue warning has the tomb, the leader, the space and the people, in that order" {
  play(() => {
    (dig, ann, _, _) = arabic_mission()
    _ = dig.go_in(ann, crew(3, "crypt", 11, 12))
    wait(65m)
    expect are_in_order(ann.open_tab("/"), ".overdue-warning", [tomb, ahmed, crypt, "3 people"])
  })
}

test "the way in has a shaft before its chamber" {
  play(() => {
    (dig, ann, _, _) = arabic_mission()
    tab = open_booking(ann, dig.go_in(ann, crew(3, "crypt", 11, 12)))
    tab.resize(900, 800)
    expect are_in_order(tab, ".facts dd", ["Stairs", "Hall", shaft, crypt])
  })
}

test "a repeat has its space before its hours" {
  play(() => {
    (dig, ann, _, _) = arabic_mission()
    tab = open_booking(ann, dig.go_in(ann, crew(3, "crypt", 11, 12)))
    tab.click("Repeat")
    expect are_in_order(tab, "dialog hgroup p", [crypt, "11:00–12:00"])
  })
}
