import tasks
import server/scenarios { kill, start, wait }
import ../share/schedule { crew }
import ../share/site_time { march }
import ./account { joined }
import ./main { play }
import ./mission { small_dig }

with scenarios

test "the server names the shaft that prevents a booking, on that day alone" {
  play(() => {
    (dig, ann, bo) = (small_dig(), joined("ann"), joined("bo"))
    _ = dig.book(ann, march(2), crew(3, "crypt", 9, 11))
    expect dig.book(bo, march(2), crew(2, "crypt", 8, 10)) fails e
      and e.message.starts_with("Shaft allows 4 people in or beyond it. At 09:00")
    _ = dig.book(bo, march(3), crew(2, "crypt", 8, 10))
    expect dig.listed(march(2)) == ["ann: 3 in Crypt, 09:00–11:00"]
    expect dig.listed(march(3)) == ["bo: 2 in Crypt, 08:00–10:00"]
  })
}

test "work can't be booked in a space or a tomb that isn't there" {
  play(() => {
    (dig, ann) = (small_dig(), joined("ann"))
    expect dig.book(ann, march(2), crew(1, "nowhere", 8, 9)) fails e and e.kind is :invalid
    expect ann.send(Server.bookings.book("gone", march(2), crew(1, dig.id("hall"), 8, 9))) fails e
      and e.kind is :not_found
  })
}

test "the past can't be booked, but a start that has only just passed becomes now" {
  play(() => {
    (dig, ann) = (small_dig(), joined("ann"))
    wait(24h + 15m)
    expect dig.book(ann, march(1), crew(1, "hall", 12, 24)) fails e
      and e.message == "That time has passed. In Egypt it's 11:15 on Tue 2 Mar."
    _ = dig.book(ann, march(2), crew(1, "hall", 11, 12))
    wait(1m)
    expect dig.book(ann, march(2), crew(1, "hall", 11, 12)) fails e and e.kind is :invalid
    expect dig.listed(march(2)) == ["ann: 1 in Hall, 11:15–12:00"]
  })
}

test "of a blocker and a crew beyond it who book at once, exactly one succeeds" {
  play(() => {
    (dig, leaders) = (small_dig(), [joined("ann"), joined("bo")])
    wanted = [crew(1, "shaft", 8, 12, blocks: true), crew(1, "crypt", 9, 10)]
    simulate(only: [], () => {
      replies = tasks.map_index(2, i => leaders[i].post_call(dig.request(march(2), wanted[i])))
      expect replies.count(reply => reply.status() == 200) == 1
      expect replies.count(reply => reply.contains("shut in")) == 1
    })

    expect dig.listed(march(2)).size == 1
  })
}

test "of four pairs who race for a shaft that holds four people, two get in" {
  play(() => {
    (dig, leaders) = (small_dig(), ["ann", "bo", "cy", "di"].map(name => joined(name)))
    request = dig.request(march(2), crew(2, "crypt", 8, 12))
    simulate(only: [], () => {
      replies = tasks.map_index(4, i => leaders[i].post_call(request))
      expect replies.count(reply => reply.status() == 200) == 2
    })

    expect dig.listed(march(2)).size == 2
  })
}

test "a booking is saved once through crashes and lost replies, and holds after a restart" {
  play(() => {
    (dig, ann) = (small_dig(), joined("ann"))
    (same_call, request) =
      (ann.with_header("idempotency-key", "k1"), dig.request(march(2), crew(2, "crypt", 8, 9)))
    _ = simulate(() => same_call.post_call(request))
    _ = same_call.send(request)
    kill()
    start([])
    expect dig.book(ann, march(2), crew(3, "shaft", 8, 9)) fails e and e.kind is :invalid
    expect dig.listed(march(2)) == ["ann: 2 in Crypt, 08:00–09:00"]
  })
}
