import ./plan { altered }
import ./schedule { crew, day_of }
import ./work { Work }

// ## A plain model of the small tomb, which shares no code with the real rules

table Place | limit: Int | beyond: Str {
  stairs    | 10         | "hall shaft crypt annex"
  hall      | 8          | "shaft crypt annex"
  shaft     | 4          | "crypt"
  crypt     | 6          | ""
  annex     | 5          | ""
}

fn model_allows(crews: [Work]) -> Bool {
  for hour in 0..24 {
    inside = crews.filter(work => work.from <= hour * 60 < work.to)
    for place in Place.all {
      here = inside.filter(work => work.space_id == place.name)
      beyond = inside.filter(work => place.beyond.contains(work.space_id))
      if here.sum(work => work.crew) + beyond.sum(work => work.crew) > place.limit { return false }
      if here.any(work => work.blocks) and not beyond.is_empty() { return false }
    }
  }

  true
}

type Few = Int where 1 <= it <= 6
data Request { place: Place, size: Few, hour: Few, hours: Few, blocks: Bool }
type Step = book(Request) | cancel(Few)

test "a request is accepted just when a plain model allows it" (steps: List<Step>) {
  var day = day_of([])
  for i, step in steps {
    match step {
      :cancel(back) => day = without_booking(day, "{i - back}")
      :book(Request { place, size, hour, hours, blocks }) => {
        work = crew(size, place.name, hour, hour + hours, blocks: blocks)
        wanted = day.bookings.map(booking => booking.work) + [work]
        day = with_booking(day, Booking { id: "{i}", leader_id: "ann", work }) catch _ { day }
        expect (day.bookings.map(booking => booking.work) == wanted) == model_allows(wanted)
      }
    }
  }
}

// ## Examples

test "canceling takes out just that booking" {
  day = day_of([crew(1, "hall", 8, 9), crew(2, "hall", 8, 9), crew(3, "hall", 8, 9)])
  expect without_booking(day, "1").bookings.map(booking => booking.id) == ["0", "2"]
}

test "a limit can drop below a crew's size only once that crew is out" {
  (day, narrower) = (day_of([crew(4, "crypt", 8, 10)]), altered("shaft", (edit it) => it.limit = 3))
  expect with_plan(day, narrower, 599) fails Misfit { obstacle: :too_full(_), .. }
  expect with_plan(day, narrower, 600).bookings == day.bookings
}

test "a space can't be moved behind blocking work" {
  day = day_of([crew(1, "shaft", 8, 10, blocks: true), crew(1, "annex", 8, 10)])
  moved = altered("annex", (edit it) => it.entered_from = "shaft")
  expect with_plan(day, moved, 0) fails Misfit { obstacle: :blocked_by(_), .. }
}
