// Where a diagram puts each space and each way between two, in the units of its SVG.
import ../../share/plan { Plan }

// A `spread` tomb branches from left to right. A `stacked` one has a space to each line, which
// suits a phone.
pub table Style | box_width: Int | box_height: Int | step: Int | lane: Int | letters: Int {
  spread        | 128            | 72              | 150       | 84        | 15
  stacked       | 200            | 72              | 24        | 82        | 24
}

const margin = 16
const outside = 44  // The room that's left for the sun, before the entrances.
const trunk = 12    // How far in from a stacked box's edge its branches leave.

// A box's top left corner, and the path by which it's entered.
pub data Placed { key id: Text, x: Int, y: Int, way_in: Text }

pub data Drawing { width: Int, height: Int, spaces: List<Placed> }

pub fn draw(plan: Plan, style: Style) -> Drawing {
  corners = place(plan, style)
  spaces = plan.tour().map(id => {
    (x, y) = corners.get(id) else panic("every space is placed")
    outer = corners.get(plan.way_out(id).get(1) else "")
    Placed { id, x, y, way_in: path_to(x, y + style.box_height / 2, outer, style) }
  })

  Drawing {
    width: (spaces.map(it => it.x).max() else 0) + style.box_width + margin,
    height: (spaces.map(it => it.y).max() else 0) + style.box_height + margin,
    spaces,
  }
}

// When spread, each dead end has a lane of its own, and any other space sits midway between its
// branches.
fn place(plan: Plan, style: Style) -> Map<Text, (Int, Int)> {
  var tops = Map<Text, Int>()
  with_lanes = plan.tour().filter(id => style is :stacked or plan.branches(id).is_empty())
  for lane, id in with_lanes { tops[id] = margin + lane * style.lane }
  for id in plan.tour().reversed() {
    if tops.has(id) { continue }
    branch_tops = plan.branches(id).filter_map(branch => tops.get(branch))
    tops[id] = (branch_tops[0] + branch_tops[branch_tops.size - 1]) / 2
  }

  var corners = Map<Text, (Int, Int)>()
  for id, top in tops {
    corners[id] = (outside + (plan.way_out(id).size - 1) * style.step, top)
  }

  corners
}

fn path_to(x: Int, y: Int, outer: (Int, Int)?, style: Style) -> Text {
  (left, top) = outer else return "M {outside / 2} {y} H {x}"
  (right, middle) = (left + style.box_width, top + style.box_height / 2)
  match style {
    :spread => "M {right} {middle} H {(right + x) / 2} V {y} H {x}"
    :stacked => "M {left + trunk} {middle} V {y} H {x}"
  }
}

// Breaks a name into at most two lines, since SVG doesn't wrap text.
pub fn name_lines(name: Str, width: Int) -> List<Text> {
  var first = "", second = ""
  for word in name.split(' ') {
    if second.is_empty() and (first.is_blank() or first.char_count() + word.char_count() <= width) {
      first.add("{word} ")
    } else {
      second.add("{word} ")
    }
  }

  [first, second].filter(line => not line.is_blank()).map(line => shortened(line.trim(), width))
}

fn shortened(line: Str, width: Int) -> Text {
  if line.char_count() <= width { return line }
  var start = ""
  for letter in line.chars {
    if start.char_count() < width - 1 { start.push_char(letter) }
  }

  "{start}…"
}
