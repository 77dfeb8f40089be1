import ../../share/plan { Space, small_plan }

expect name_lines("Burial chamber", 15) == ["Burial chamber"]
expect name_lines("Second burial chamber", 15) == ["Second burial", "chamber"]

expect name_lines("Grabräubergangsende im Norden der Halle", 15)
  == ["Grabräubergang…", "im Norden der …"]

test "a hall sits between its two branches, and each is joined to it" {
  [stairs, hall, shaft, crypt, annex] =
    draw(small_plan(), :spread).spaces else panic("there are five")
  expect [stairs.y, hall.y, shaft.y, crypt.y, annex.y] == [58, 58, 16, 16, 100]
  expect [stairs.x, hall.x, shaft.x, crypt.x, annex.x] == [44, 194, 344, 494, 344]
  expect shaft.way_in == "M 322 94 H 333 V 52 H 344"
    and annex.way_in == "M 322 94 H 333 V 136 H 344"
}

test "every space is drawn inside the picture, and over no other" (outers: List<u8>, style: Style) {
  var plan = Plan {}
  for i, drawn in outers {
    outer = Int(drawn) % (i + 1)
    entered_from: Text? = if outer == i { none } else { "{outer}" }
    plan.spaces["{i}"] = Space { name: "Room", kind: :chamber, entered_from, limit: 1 }
  }

  Drawing { width, height, spaces } = draw(plan, style)
  expect spaces.size == outers.size
  for a in spaces {
    expect a.x + style.box_width <= width and a.y + style.box_height <= height
    in_its_column = spaces.filter(b => (a.x - b.x).abs() < style.box_width)
    expect in_its_column.count(b => (a.y - b.y).abs() < style.box_height) == 1
  }
}
