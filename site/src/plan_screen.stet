// A tomb's plan. Everyone can read it, and a director changes it here.
import icons { Icon }
import extra/tree_view
import extra/viewers/trees
import ../../share/plan { Plan }
import ../../share/wording { people, space_name }
import ../../src/tombs
import ./diagram { Diagram, Reading }
import ./layout { Shell }
import ./names { Name }
import ./site_clock
import ./space_forms { NewSpaceDialog, SpaceEditor }
import ./tomb_header { TombHeader }
import ./tomb_settings { TombSettings }

view PlanScreen(id: Text) at "/tombs/{id}/plan" in Shell {
  live tomb = await Server.tombs.one(id)
  var selected = ""
  var is_adding = false
  var is_renaming = false
  live space = @tomb.plan.spaces.get(@selected)

  <main class="flow">
    <TombHeader
      tomb={@tomb}
      section={:plan}
      date={site_clock.now.date}
      subtitle="Spaces and their limits"
    >
      if @tomb.may_plan {
        <button class="ghost" on.click={@is_renaming = true}>"Rename or remove"</button>
        <button on.click={@is_adding = true}><Icon name={icons.plus}/>"Add a space"</button>
      }
    </TombHeader>
    if @tomb.plan.spaces.size == 0 {
      <div class="empty">
        <h2>"No spaces yet"</h2>
        <p>"A director lists the entrance first, and then each space that's reached from it."</p>
      </div>
    } else {
      <div class="with-panel">
        <div class="stack">
          <Diagram
            plan={@tomb.plan}
            readings={route_to(@tomb.plan, @selected)}
            on.pick={@selected = value}
          />
          <p class="muted" role="status">{largest_crew(@tomb.plan, @selected)}</p>
          <Outline plan={@tomb.plan} selected={edit @selected}/>
        </div>
        if @tomb.may_plan and not @is_adding and @space is some(space) {
          <SpaceEditor key={@selected} tomb={@tomb} id={@selected} space={space}/>
        } else {
          <HowLimitsWork may_plan={@tomb.may_plan}/>
        }
      </div>
    }
  </main>
  if @is_adding {
    <NewSpaceDialog
      tomb={@tomb}
      outer={if @space is none { @tomb.plan.tour().first() } else { @selected }}
      on.add={(@selected, @is_adding) = (value, false)}
      on.close={@is_adding = false}
    />
  }
  if @is_renaming {
    <TombSettings tomb={@tomb} on.close={@is_renaming = false}/>
  }
}

view HowLimitsWork(may_plan: Bool) {
  <aside class="card stack">
    <h2>"How limits work"</h2>
    <p>
      "A limit counts everyone in a space or beyond it, since they all have to leave through it."
    </p>
    <p>"Work that blocks a space keeps every other crew out of whatever lies beyond it."</p>
    <p class="muted">
      if may_plan { "Pick a space to change it." } else { "Only a director can change the plan." }
    </p>
  </aside>
}

view Outline(plan: Plan, edit selected: Text) {
  live outline = trees.from_records(
    plan.tour(),
    id => trees.Item { id, label: plan.name_of(id), detail: "max {plan.limit_of(id)}" },
    id => plan.spaces.get(id)?.entered_from,
  )
  var closed = List<Text>()

  // The tree scrolls the page to its selection, so it isn't told of one that was made elsewhere.
  var picked_here = ""
  live tree = tree_view.tree(
    @outline,
    selected: if @picked_here == @selected { some(@selected[..]) } else { none },
    open: plan.tour().filter(id => not @closed.has(id)),
    selects_branches: true,
    on.select: (@selected, @picked_here) = (value, value),
    on.open: @closed = plan.tour().filter(id => not value.has(id)),
  )

  <div class="card space-list">
    <tree_view.Rows tree={@tree} label="List of spaces" style.max-height="26rem">
      view row(it) {
        <tree_view.TreeRow tree={@tree} row={it}>
          <Name text={it.label}/> " " <small class="muted">{it.detail}</small>
        </tree_view.TreeRow>
      }
    </tree_view.Rows>
  </div>
}

fn largest_crew(plan: Plan, id: Str) -> Text {
  way = plan.way_out(id)
  tightest =
    way.min_by(step => plan.limit_of(step)) else return "Pick a space to see the way to it."
  (name, most) = (space_name(plan, id), people(plan.limit_of(tightest)))
  if tightest == id { return "At most {most} can work in {name}." }
  "At most {most} can work in {name}, because of {space_name(plan, tightest)}."
}

fn route_to(plan: Plan, id: Str) -> Map<Text, Reading> {
  Map.of(plan.way_out(id), step => (step, Reading { is_on_route: true }))
}
