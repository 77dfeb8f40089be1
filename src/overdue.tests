// What a crew that stays past its end holds up.
import calls { Edit, Seen }
import tasks
import server/scenarios { kill, move_clock, start, wait }
import ../share/plan { Space }
import ../share/schedule { crew }
import ../share/site_time { march }
import ./crews
import ./main { play }
import ./mission { Dig, check_out, small_mission }
import ./plans

with scenarios

fn remove_space(dig: Dig, short_id: Str) {
  seen = Seen.of(dig.space(short_id))
  dig.director.send(Server.plans.remove_space(dig.tomb_id, dig.id(short_id), seen))
}

test "a plan keeps a checked-in crew's space and its room, past midnight and a restart" {
  play(() => {
    (dig, ann, _, _) = small_mission()
    key = dig.go_in(ann, crew(3, "annex", 11, 12))
    kill()
    start([])
    move_clock(20h)
    expect remove_space(dig, "annex") fails e
      and e.message == "ann's crew is checked in here. A space can be removed once it's out."
    expect dig.alter("hall", (edit it) => it.limit = 2) fails e
      and e.message
        == "ann's crew, which is checked in to Annex, would no longer fit. Hall allows 2 people in or beyond it, and this crew has 3."
    dig.alter("hall", (edit it) => it.limit = 3)
    check_out(dig.director, key)
    remove_space(dig, "annex")
  })
}

test "a checked-in crew's space isn't moved behind another's blocking work" {
  play(() => {
    (dig, ann, bo, _) = small_mission()
    blocker = dig.go_in(bo, crew(1, "shaft", 11, 12, blocks: true))
    _ = dig.go_in(ann, crew(2, "annex", 11, 12))
    wait(1h)
    expect dig.alter("annex", (edit it) => it.entered_from = dig.id("shaft")) fails e
      and e.message
        == "ann's crew, which is checked in to Annex, would no longer fit. Shaft is blocked by a crew that's checked in, so a crew in Annex would be shut in."
    check_out(bo, blocker)
    dig.alter("annex", (edit it) => it.entered_from = dig.id("shaft"))
  })
}

test "of a check-in and a lower limit that arrive at once and don't both fit, one succeeds" {
  play(() => {
    (dig, ann, bo, _) = small_mission()
    _ = dig.go_in(ann, crew(2, "annex", 11, 12))
    (work, annex) = (dig.placed(crew(2, "annex", 12, 13)), dig.space("annex"))
    key = dig.book(bo, march(1), work)
    lower = Edit.of(annex, Space { ..annex, limit: 3 })
    wait(1h)
    simulate(only: [], () => {
      replies = tasks.map_index(2, i => {
        if i == 0 {
          return bo.post_call(Server.crews.check_in(key, Seen.of(work), 2))
        }

        dig.director.post_call(Server.plans.change_space(dig.tomb_id, dig.id("annex"), lower))
      })

      expect replies.count(it => it.status() < 300) == 1 and replies.any(it => it.status() == 400)
    })
  })
}
