import server/scenarios { kill, start, wait }
import ../share/schedule { crew }
import ../share/site_time { march }
import ./main { play }
import ./mission { small_dig }
import ./people { invited, invited_member }
import ./races { race, rival }

with scenarios

test "the server names the shaft that prevents a booking, on that day alone" {
  play(() => {
    (dig, ann, bo) = (small_dig(), invited_member("ann"), invited_member("bo"))
    _ = dig.book(ann, march(2), crew(3, "crypt", 9, 11))
    expect dig.book(bo, march(2), crew(2, "crypt", 8, 10)) fails e
      and e.message.starts_with("Shaft allows 4 people in or beyond it. At 09:00")
    _ = dig.book(bo, march(3), crew(2, "crypt", 8, 10))
    expect dig.listed(march(2)) == ["ann: 3 in Crypt, 09:00–11:00"]
    expect dig.listed(march(3)) == ["bo: 2 in Crypt, 08:00–10:00"]
  })
}

test "work can't be booked in a space or a tomb that isn't there" {
  play(() => {
    (dig, ann) = (small_dig(), invited_member("ann"))
    expect dig.book(ann, march(2), crew(1, "nowhere", 8, 9)) fails e and e.kind is :invalid
    expect ann.send(Server.bookings.book("gone", march(2), crew(1, dig.id("hall"), 8, 9))) fails e
      and e.kind is :not_found
  })
}

test "the past can't be booked, but a start that has only just passed becomes now" {
  play(() => {
    (dig, ann) = (small_dig(), invited_member("ann"))
    wait(24h + 15m)
    expect dig.book(ann, march(1), crew(1, "hall", 12, 24)) fails e
      and e.message == "That time has passed. In Egypt it's 11:15 on Tue 2 Mar."
    _ = dig.book(ann, march(2), crew(1, "hall", 11, 12))
    wait(1m)
    expect dig.book(ann, march(2), crew(1, "hall", 11, 12)) fails e and e.kind is :invalid
    expect dig.listed(march(2)) == ["ann: 1 in Hall, 11:15–12:00"]
  })
}

test "of a blocker and a crew beyond it who book at once, exactly one succeeds" {
  play(() => {
    (dig, ann, bo) = (small_dig(), invited_member("ann"), invited_member("bo"))
    replies = race([
      rival(ann, dig.request(march(2), crew(1, "shaft", 8, 12, blocks: true))),
      rival(bo, dig.request(march(2), crew(1, "crypt", 9, 10))),
    ])
    expect replies.count(reply => reply.status() == 200) == 1
    expect replies.count(reply => reply.contains("shut in")) == 1

    expect dig.listed(march(2)).size == 1
  })
}

test "of four pairs who race for a shaft that holds four people, two get in" {
  play(() => {
    (dig, leaders) = (small_dig(), ["ann", "bo", "cy", "di"].map(name => invited_member(name)))
    request = dig.request(march(2), crew(2, "crypt", 8, 12))
    replies = race(leaders.map(it => rival(it, request)))
    expect replies.count(reply => reply.status() == 200) == 2

    expect dig.listed(march(2)).size == 2
  })
}

test "a booking is saved once through crashes and lost replies, and holds after a restart" {
  play(() => {
    (dig, ann) = (small_dig(), invited_member("ann"))
    (same_call, request) =
      (ann.with_header("idempotency-key", "k1"), dig.request(march(2), crew(2, "crypt", 8, 9)))
    _ = simulate(() => same_call.post_call(request))
    _ = same_call.send(request)
    kill()
    start([])
    expect dig.book(ann, march(2), crew(3, "shaft", 8, 9)) fails e and e.kind is :invalid
    expect dig.listed(march(2)) == ["ann: 2 in Crypt, 08:00–09:00"]
  })
}

// ## Changing, ending and canceling

test "a changed booking isn't in its own way, and stays as it was if the change doesn't fit" {
  play(() => {
    (dig, ann) = (small_dig(), invited_member("ann"))
    [three, four, five] = [3, 4, 5].map(size => dig.placed(crew(size, "crypt", 8, 10))) else never
    key = dig.book(ann, march(2), three)
    _ = ann.send(Server.bookings.change(key, Edit.of(three, four)))
    expect ann.send(Server.bookings.change(key, Edit.of(four, five))) fails e and e.kind is :invalid
    expect ann.send(Server.bookings.cancel(key, Seen.of(three))) fails e
      and e.code == "changed_elsewhere"
    expect dig.listed(march(2)) == ["ann: 4 in Crypt, 08:00–10:00"]
  })
}

test "a crew that's inside can stay longer or come out early, but can't be moved or erased" {
  play(() => {
    (dig, ann) = (small_dig(), invited_member("ann"))
    (work, longer) = (dig.placed(crew(4, "crypt", 11, 13)), dig.placed(crew(4, "crypt", 11, 15)))
    key = dig.book(ann, march(1), work)
    expect ann.send(Server.bookings.end_now(key, Seen.of(work))) fails e and e.kind is :invalid
    wait(1h)
    for refused in [Work { ..work, crew: 1 }, Work { ..work, to: 12 * 60 - 1 }] {
      expect ann.send(Server.bookings.change(key, Edit.of(work, refused))) fails e
        and e.kind is :invalid
    }

    expect ann.send(Server.bookings.cancel(key, Seen.of(work))) fails e and e.kind is :invalid
    _ = ann.send(Server.bookings.change(key, Edit.of(work, longer)))
    ann.send(Server.bookings.end_now(key, Seen.of(longer)))
    _ = dig.book(ann, march(1), crew(2, "shaft", 12, 13, blocks: true))
    expect dig.listed(march(1)) == ["ann: 4 in Crypt, 11:00–12:00", "ann: 2 in Shaft, 12:00–13:00"]
  })
}

test "work that's over stays as it was" {
  play(() => {
    (dig, ann) = (small_dig(), invited_member("ann"))
    work = dig.placed(crew(4, "crypt", 11, 12))
    key = dig.book(ann, march(1), work)
    wait(1h)
    longer = Edit.of(work, Work { ..work, to: 14 * 60 })
    refusal = "That work is over, and stays in the logbook as it was."
    expect ann.send(Server.bookings.change(key, longer)) fails e and e.message == refusal
    expect ann.send(Server.bookings.cancel(key, Seen.of(work))) fails e and e.message == refusal
    expect ann.send(Server.bookings.end_now(key, Seen.of(work))) fails e and e.message == refusal
  })
}

test "another member can't touch a booking, and a deputy can only stop it" {
  play(() => {
    (dig, bo, (deputy, _)) = (small_dig(), invited_member("bo"), invited("dee", :deputy))
    work = dig.placed(crew(2, "crypt", 8, 10))
    key = dig.book(invited_member("ann"), march(2), work)
    canceling = Server.bookings.cancel(key, Seen.of(work))
    changing = Server.bookings.change(key, Edit.of(work, Work { ..work, crew: 1 }))
    expect bo.send(canceling) fails e and e.kind is :forbidden
    expect bo.send(Server.bookings.end_now(key, Seen.of(work))) fails e and e.kind is :forbidden
    expect bo.send(changing) fails e and e.kind is :forbidden
    expect deputy.send(changing) fails e and e.kind is :forbidden
    deputy.send(canceling)
    expect deputy.send(canceling) fails e and e.message == "That booking has been canceled."
  })
}

test "of a crew that stays longer and a blocker who book at once, exactly one succeeds" {
  play(() => {
    (dig, ann) = (small_dig(), invited_member("ann"))
    work = dig.placed(crew(2, "crypt", 8, 10))
    staying = Server.bookings.change(
      dig.book(ann, march(2), work),
      Edit.of(work, Work { ..work, to: 11 * 60 }),
    )

    replies = race([
      rival(ann, staying),
      rival(dig.director, dig.request(march(2), crew(1, "hall", 10, 12, blocks: true))),
    ])
    expect replies.count(reply => reply.status() == 200) == 1
    expect replies.count(reply => reply.contains("shut in")) == 1
  })
}
