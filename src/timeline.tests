// The timeline's numbers, as a real browser draws them.
import test_tabs { BoundingBox, BrowserTab, css }
import server/scenarios
import ../share/schedule { crew }
import ../share/site_time { march }
import ../share/work { Work }
import ./main { play }
import ./mission { small_mission }

with scenarios, test_tabs

type Showing = whole | cut | hidden

// A box hides whatever of its number lies outside it.
fn showing(number: BoundingBox, box: BoundingBox) -> Showing {
  if not number.overlaps(box) { return :hidden }
  is_inside = number.x >= box.x - 0.1
    and number.x + number.width <= box.x + box.width + 0.1
    and number.y >= box.y
    and number.y + number.height <= box.y + box.height
  if is_inside { :whole } else { :cut }
}

// How each of these boxes shows the number that's in it.
fn numbers(tab: BrowserTab, box: Str, number: Str) -> List<Showing> {
  (boxes, inner) = (tab.bounding_boxes(css(box)), tab.bounding_boxes(css("{box} {number}")))
  expect boxes.size == inner.size
  List.filled_by(boxes.size, i => showing(inner[i], boxes[i]))
}

test "a quarter of an hour at the limit has its color, and its number only where that fits" {
  play(() => {
    (dig, ann, bo, _) = small_mission()
    _ = dig.book(ann, march(2), crew(5, "annex", 8, 10))
    _ = dig.book(bo, march(2), Work { ..crew(5, "stairs", 9, 12), from: 9 * 60 + 45 })
    (tab, row) = (ann.open_tab("/tombs/{dig.tomb_id}?date=2027-03-02"), "[data-space=Stairs] .load")
    tab.resize(390, 800)
    expect numbers(tab, row, "span") == [:whole, :hidden, :whole]
    expect tab.texts(css("{row}.full")) == ["10"]
      and tab.bounding_box(css("{row}.full")).width > 5.0
    tab.resize(1600, 800)
    expect numbers(tab, row, "span") == [:whole, :whole, :whole]
  })
}
