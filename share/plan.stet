// A tomb's plan: its spaces, and which one each is entered from.

pub type SpaceName = Text
  where not it.is_blank() and it.char_count() <= 40, "Enter a name of up to 40 characters."

// How many people may be in a space or beyond it. A limit of 0 closes it.
pub type Limit = Int where 0 <= it <= 999, "Enter a limit from 0 to 999."

pub table Kind | label: Str {
  chamber      | "Chamber"
  passage      | "Passage"
  shaft        | "Shaft"
  stairs       | "Stairs"
}

// `entered_from` is another space's id, or none for an entrance.
pub data Space { name: SpaceName, kind: Kind, entered_from: Text?, limit: Limit }

pub data Plan { spaces: Map<Text, Space> = Map() }  // by id, oldest first

// The ids of a space and of each one that's crossed in leaving it, ending with the entrance. If the
// plan isn't sound, this may stop short.
pub fn Plan.way_out(self, id: Str) -> List<Text> {
  claim if @spaces.has(id) { result.size > 0 and result[0] == id }
  claim every step in result { @spaces.has(step) }
  claim every i in 1..result.size {
    @spaces.get(result[i - 1]) is some(inner) and inner.entered_from == result[i]
  }

  var way = List<Text>(), next = Text(id)
  for _ in 0..@spaces.size {
    space = @spaces.get(next) else break
    way.push(next)
    next = space.entered_from else break
  }

  way
}

// Whether someone in the space `inner` is in `outer` or beyond it.
pub fn Plan.is_within(self, inner: Str, outer: Str) -> Bool { @way_out(inner).has(outer) }

// Whether every space has a way out.
pub fn Plan.is_sound(self) -> Bool {
  claim result == every id, _ in @spaces {
    way = @way_out(id)
    @spaces.get(way[way.size - 1]) is some(last) and last.entered_from is none
  }

  @spaces.all((id, _) => @way_out(id).last() is some(last) and @is_entrance(last))
}

fn Plan.is_entrance(self, id: Str) -> Bool {
  @spaces.get(id) is some(space) and space.entered_from is none
}

// The ids of the spaces that are entered straight from this one, or for none, from outside.
pub fn Plan.branches(self, id: Text?) -> List<Text> {
  var ids = List<Text>()
  for branch_id, space in @spaces {
    if space.entered_from == id { ids.push(branch_id) }
  }

  ids
}

// Every space's id, in the order of a tour that finishes each branch before it starts the next.
pub fn Plan.tour(self) -> List<Text> {
  var visited = List<Text>(), waiting = @branches(none).reversed()
  while waiting.pop() is some(id) {
    waiting.append(@branches(id).reversed())
    visited.push(id)
  }

  visited
}

pub fn Plan.name_of(self, id: Str) -> Text { @spaces.get(id)?.name else "" }

// Nobody may be in a space that isn't on the plan.
pub fn Plan.limit_of(self, id: Str) -> Limit { @spaces.get(id)?.limit else 0 }

// The code and the rules of safety both lean on `way_out`, so this holds it to the plan itself. On
// a sound plan, anyone who keeps leaving by the space that theirs is entered from is following it.
pub proof fn way_out_misses_nothing(plan: Plan, walk: [Text]) {
  require plan.is_sound() and walk.size > 0 and plan.spaces.has(walk[0])
  require every i in 1..walk.size {
    plan.spaces.get(walk[i - 1]) is some(inner) and inner.entered_from == walk[i]
  }

  spec way = plan.way_out(walk[0])
  claim walk.size <= way.size and every i in 0..walk.size { way[i] == walk[i] }

  decreases walk.size

  if walk.size > 1 { way_out_misses_nothing(plan, walk[..walk.size - 1]) }
}
