// The timeline's numbers, as a real browser draws them.
import test_tabs { BoundingBox, BrowserTab, css }
import server/scenarios
import ../share/schedule { crew }
import ../share/site_time { march }
import ../share/work { Minute, Work }
import ./main { play }
import ./mission { Dig, small_dig, small_mission }

with scenarios, test_tabs

type Showing = whole | cut | hidden

// A box hides whatever of its number lies outside it.
fn showing(number: BoundingBox, box: BoundingBox) -> Showing {
  if not number.overlaps(box) { return :hidden }
  is_inside = number.x >= box.x - 0.1
    and number.x + number.width <= box.x + box.width + 0.1
    and number.y >= box.y
    and number.y + number.height <= box.y + box.height
  if is_inside { :whole } else { :cut }
}

// How each of these boxes shows the number that's in it.
fn numbers(tab: BrowserTab, box: Str, number: Str) -> List<Showing> {
  (boxes, inner) = (tab.bounding_boxes(css(box)), tab.bounding_boxes(css("{box} {number}")))
  expect boxes.size == inner.size
  List.filled_by(boxes.size, i => showing(inner[i], boxes[i]))
}

test "a quarter of an hour at the limit has its color, and its number only where that fits" {
  play(() => {
    (dig, ann, bo, _) = small_mission()
    _ = dig.book(ann, march(2), crew(5, "annex", 8, 10))
    _ = dig.book(bo, march(2), Work { ..crew(5, "stairs", 9, 12), from: 9 * 60 + 45 })
    (tab, row) = (ann.open_tab("/tombs/{dig.tomb_id}?date=2027-03-02"), "[data-space=Stairs] .load")
    tab.resize(390, 800)
    expect numbers(tab, row, "span") == [:whole, :hidden, :whole]
    expect tab.texts(css("{row}.full")) == ["10"]
      and tab.bounding_box(css("{row}.full")).width > 5.0
    tab.resize(1600, 800)
    expect numbers(tab, row, "span") == [:whole, :whole, :whole]
  })
}

// Crews of one, two and three digits follow each other, each for longer than the last. Their
// descriptions are numbers too.
fn book_every_length(dig: Dig, start: Minute) {
  for short_id in ["stairs", "hall", "annex"] { dig.alter(short_id, (edit it) => it.limit = 999) }
  var from = start
  for minutes in [2, 5, 10, 15, 20, 30, 45, 75] {
    for size in [7, 48, 998] {
      work = Work {
        ..crew(size, "annex", 0, 1),
        from,
        to: from + minutes,
        purpose: "{size}{minutes}",
      }

      _ = dig.book(dig.director, march(2), work)
      from += minutes
    }
  }
}

test "at any width, each number on the timeline is whole or hidden" {
  set_time_limit(3m)
  is_long_day = each(false, true)
  play(() => {
    dig = small_dig()
    book_every_length(dig, if is_long_day { 14 * 60 - 6 } else { 7 * 60 })

    // This has room for its numbers at any width, so hiding them all won't do.
    long = Work { ..crew(1, "hall", if is_long_day { 0 } else { 6 }, 18), purpose: "12" }
    _ = dig.book(dig.director, march(2), long)
    tab = dig.director.open_tab("/tombs/{dig.tomb_id}?date=2027-03-02")
    for width in [240, 280, 320, 360, 390, 430, 640, 641, 768, 992, 1024, 1280, 1920] {
      tab.resize(width, 800)
      for (box, number) in [
        (".track .load", "span"), (".track .bar", ".size"), (".track .bar", "bdi"),
        (".hour", "span"),
      ] {
        shown = numbers(tab, box, number)
        expect not shown.has(:cut) and shown.has(:whole)
      }

      // A timeline that scrolled would cut whichever number was at its edge.
      card = tab.bounding_box(css(".timeline"))
      expect tab.bounding_boxes(css(".track, .label small")).all(it => showing(it, card) is :whole)
    }
  })
}
