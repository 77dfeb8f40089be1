import ../share/check_ins { CheckIn, Stamp }
import ../share/plan { altered, small_plan }
import ../share/schedule { Schedule, crew, day_of }
import ../share/site_time { march }
import ./state { Tomb }

type Flaw = nothing_wrong | ring_in_the_tomb | ring_in_the_day | too_full | no_tomb | too_many_in

test "a release starts only on rows that have no flaw" {
  (flaw, ring) = (each(Flaw.all), altered("shaft", (edit space) => space.entered_from = "crypt"))
  var db = State {}, day = day_of([crew(if flaw is :too_full { 5 } else { 4 }, "crypt", 8, 10)])
  if flaw is :ring_in_the_day { day = Schedule { ..day, plan: ring } }
  plan = if flaw is :ring_in_the_tomb { ring } else { small_plan() }
  if flaw is not :no_tomb { db.tombs.put("tomb", Tomb { name: "TT 99", plan }) }
  db.days.put(("tomb", march(1)), day)
  db.inside.put("tomb", [
    CheckIn {
      date: march(1),
      id: "0",
      leader_id: "ann",
      space_id: "crypt",
      blocks: false,
      first_heads: if flaw is :too_many_in { 5 } else { 4 },
      entered: Stamp { at: march(1).start_of_day() + 6h, by_id: "ann" },
    },
  ])

  expect inspect(db) == (flaw is :nothing_wrong)
}
