// A tomb's plan. Everyone can read it, and a director changes it here.
import ../../share/plan { Plan }
import ../../src/tombs
import ./diagram { Diagram, Reading }
import ./layout { Shell }
import ./tomb_header { TombHeader }

view PlanScreen(id: Text) at "/tombs/{id}/plan" in Shell {
  live tomb = await Server.tombs.one(id)
  var selected = ""

  <main class="flow">
    <TombHeader tomb={@tomb} subtitle="Spaces and their limits"/>
    <Diagram
      plan={@tomb.plan}
      readings={route_to(@tomb.plan, @selected)}
      on.pick={@selected = value}
    />
  </main>
}

fn route_to(plan: Plan, id: Str) -> Map<Text, Reading> {
  Map.of(plan.way_out(id), step => (step, Reading { is_on_route: true }))
}
