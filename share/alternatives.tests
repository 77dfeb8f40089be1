import ./schedule { crew, day_of }
import ./site_time { hours_of }

fn offers(booked: [Work], work: Work, earliest: Minute = 0) -> List<Text> {
  alternatives(day_of(booked), work, earliest).map(it => "{it.crew} at {hours_of(it)}")
}

test "the nearest times on either side are offered, and the largest crew that fits" {
  expect offers([crew(2, "crypt", 10, 12)], crew(4, "crypt", 9, 11))
    == ["4 at 08:00–10:00", "4 at 12:00–14:00", "2 at 09:00–11:00"]
}

test "no smaller crew gets past blocking work, or into a space that's full" {
  booked = each(crew(1, "shaft", 6, 12, blocks: true), crew(4, "shaft", 6, 12))
  expect offers([booked], crew(2, "crypt", 9, 11)) == ["2 at 12:00–14:00"]
}

test "nothing is offered in the past, or outside the working day unless that was asked for" {
  expect offers([crew(4, "crypt", 10, 17)], crew(1, "crypt", 9, 11), earliest: 481).is_empty()
  expect offers([crew(4, "crypt", 10, 16)], crew(1, "crypt", 9, 11), earliest: 481)
    == ["1 at 16:00–18:00"]
  expect offers([crew(4, "crypt", 23, 24)], crew(1, "crypt", 22, 24)) == ["1 at 21:00–23:00"]
}
