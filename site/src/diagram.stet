// Draws a tomb as a branching diagram, with each space's load against its limit.
import extra/zoomable { Zoomable }
import ../../share/direction { isolated_line }
import ../../share/plan { Plan, Space }
import ./diagram_layout { Placed, Style, draw, name_lines }
import ./periods { Figure }

// What's shown on one space. With no `figure`, that's just its limit on the plan that's drawn.
pub data Reading {
  figure: Figure? = none,
  is_blocked: Bool = false,
  is_on_route: Bool = false,
  is_at_fault: Bool = false,
  checked_in: Int = 0,  // at this space or beyond it
  has_overdue: Bool = false,
}

pub type Fullness = vacant | used | full | over

pub fn fullness(load: Int, limit: Int) -> Fullness {
  if load == 0 { return :vacant }
  if load < limit { :used } else if load == limit { :full } else { :over }
}

const phone = "(max-width: 40rem)"

var is_phone = Window.matches_media(phone)

task follow_width {
  loop {
    await Window.wait_for(["resize"])
    @is_phone = Window.matches_media(phone)
  }
}

pub view Diagram(plan: Plan, readings: Map<Text, Reading>, on.pick: Text) {
  <div class="rock">
    if @is_phone {
      <Picture plan={plan} readings={readings} shape={:stacked} on.pick={on.pick(value)}/>
    } else {
      <Zoomable label="Diagram of the tomb">
        <Picture plan={plan} readings={readings} shape={:spread} on.pick={on.pick(value)}/>
      </Zoomable>
    }
  </div>
}

view Picture(plan: Plan, readings: Map<Text, Reading>, shape: Style, on.pick: Text) {
  live drawing = draw(plan, shape)

  // A small tomb is left some rock beside it, so that it isn't blown up to fill the screen.
  live width = max(@drawing.width, if shape is :spread { 900 } else { 340 })

  // The zoom buttons are in the bottom right corner, and mustn't hide a space.
  live is_corner_taken = shape is :spread
    and @drawing.spaces.any(it => it.x > @width - 300 and it.y > @drawing.height - 130)
  live height = @drawing.height + (if @is_corner_taken { 44 } else { 0 })

  <svg viewBox="0 0 {@width} {@height}" role="group" aria-label="Spaces">
    for placed in @drawing.spaces { <path class="way" d={placed.way_in}/> }
    for placed in @drawing.spaces if readings.get(placed.id)?.is_on_route == true {
      <path class="route" d={placed.way_in}/>
    }
    for placed in @drawing.spaces {
      space = plan.spaces.get(placed.id) else continue
      if space.entered_from is none {
        <circle class="sun" cx="19" cy={placed.y + shape.box_height / 2} r="11"/>
      }
      <SpaceBox
        placed={placed}
        space={space}
        reading={readings.get(placed.id) else Reading {}}
        shape={shape}
        on.pick={on.pick(placed.id)}
      />
    }
  </svg>
}

view SpaceBox(placed: Placed, space: Space, reading: Reading, shape: Style, on.pick) {
  live limit = reading.figure?.limit else space.limit
  live figure = if reading.figure is some(it) { "{it.load} of {@limit}" } else { "max {@limit}" }

  live caption = if reading.is_blocked {
    "Blocked"
  } else if @limit == 0 {
    "Closed"
  } else {
    space.kind.label
  }

  live blocked = if reading.is_blocked { ", blocked" } else { "" }
  live checked_in = if reading.checked_in > 0 { ", {reading.checked_in} checked in" } else { "" }
  live overdue = if reading.has_overdue { ", a crew is overdue" } else { "" }
  live lines = name_lines(space.name, shape.letters)
  live gauge = shape.box_width - 18

  <g
    class="space {fullness(reading.figure?.load else 0, @limit).name}"
    class.blocked={reading.is_blocked or @limit == 0}
    class.on-route={reading.is_on_route}
    class.at-fault={reading.is_at_fault}
    transform="translate({placed.x} {placed.y})"
    role="button"
    tabindex="0"
    aria-label="{space.name}, {@figure}{@blocked}{@checked_in}{@overdue}"
    on.click={on.pick()}
    on.keydown.enter={on.pick()}
    on.keydown.space.prevent={on.pick()}
  >
    <rect
      class="walls"
      width={shape.box_width}
      height={shape.box_height}
      rx={if space.kind is :chamber { 3 } else { 14 }}
    />
    <text class="kind" x="9" y="18">{@caption}</text>
    <text class="figure" x={shape.box_width - 9} y="18">{@figure}</text>
    for i, line in @lines key i {
      <text class="name" x="9" y={49 - @lines.size * 7 + i * 15}>
        {isolated_line(line, space.name)}
      </text>
    }
    if reading.figure is some(it) {
      level = min(@gauge, @gauge * it.load / max(@limit, 1))
      <rect class="gauge" x="9" y="57" width={@gauge} height="6" rx="3"/>
      <rect class="level" x="9" y="57" width={level} height="6" rx="3"/>
    }
    if reading.checked_in > 0 {
      <g
        class="tag"
        class.overdue={reading.has_overdue}
        transform="translate({shape.box_width - 107} 65)"
      >
        <rect width="98" height="15" rx="7.5"/>
        <text x="49" y="11">
          if reading.has_overdue {
            "{reading.checked_in} in · overdue"
          } else {
            "{reading.checked_in} checked in"
          }
        </text>
      </g>
    }
  </g>
}
