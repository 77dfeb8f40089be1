// Sets up the small tomb of share/plan.tests on a running server, for scenes to use.
import calls { Edit }
import server/scenarios { TestClient }
import ../share/plan { Plan, Space, small_plan }
import ./account { signed_in }
import ./plans
import ./tombs

// `ids` has the id that the server gave each space, by its id in the small plan.
pub data Dig { director: TestClient, tomb_id: Text, ids: Map<Text, Text> = Map() }

pub fn small_dig() -> Dig {
  director = signed_in("admin")
  var dig = Dig { tomb_id: director.send(Server.tombs.add("TT 99")), director }
  for short_id, space in small_plan().spaces {
    placed = Space { ..space, entered_from: space.entered_from.map(outer => dig.id(outer)) }
    dig.ids[short_id] = dig.director.send(Server.plans.add_space(dig.tomb_id, placed))
  }

  dig
}

pub fn Dig.id(self, short_id: Str) -> Text { @ids.get(short_id) else short_id }

pub fn Dig.plan(self) -> Plan { @director.send(Server.tombs.one(@tomb_id)).plan }

pub fn Dig.space(self, short_id: Str) -> Space {
  @plan().spaces.get(@id(short_id)) else panic("there's no such space")
}

// Has the director change one space.
pub fn Dig.alter(self, short_id: Str, alter: fn(edit Space)) {
  saved = @space(short_id)
  var changed = copy saved
  alter(edit changed)
  _ = @director.send(Server.plans.change_space(@tomb_id, @id(short_id), Edit.of(saved, changed)))
}
