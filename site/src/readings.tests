import ../../share/model { Model, Refused, Room, heads, is_behind }
import ../../share/plan { small_plan }
import ../../share/schedule { crew, day_of }
import ../../share/site_time { march }

type Place = stairs | hall | shaft | crypt | annex
type Few = Int where 1 <= it <= 5
data Wish { place: Place, size: Few, hour: Few, hours: Few, blocks: Bool }

test "a form's diagram adds its crew to each load, and marks a space that prevents it" (
  wishes: List<Wish>,
) {
  rooms = Map.of(small_plan().tour(), id => {
    (id, Room { outer: small_plan().way_out(id).get(1), limit: small_plan().limit_of(id) })
  })

  var model = Model { today: march(1), minute: 0, rooms }
  for Wish { place, size, hour, hours, blocks } in wishes {
    (booked, work) =
      (model.works_on(march(2)), crew(size, place.name, hour, hour + hours, blocks: blocks))
    shown = readings_with(day_of(booked), [], work)
    expect shown.size == rooms.size
    for id, reading in shown {
      loads = List.filled_by(hours, i => heads(rooms, booked + [work], id, (hour + i) * 60))
      expect reading.figure?.load == loads.max() and reading.figure?.limit == rooms.get(id)?.limit
      expect reading.is_on_route == is_behind(rooms, place.name, id)
    }

    marked = shown.keys().filter(id => shown.get(id)?.is_at_fault == true)
    model = model.after(:ann, :book(march(2), work)) catch Refused { at_fault } {
      expect marked is [id] and at_fault.has(id)
      continue
    }

    expect marked.is_empty()
  }
}
