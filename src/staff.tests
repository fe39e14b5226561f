import ./helpers { corridor_zoo, stops_at }

fn track(edit member: Member, seconds: Int) -> List<Cell> {
  var cells = List<Cell>()
  for _ in 0..seconds {
    member.advance()
    cells.push(member.at)
  }

  cells
}

test "somebody with no orders stays put" {
  var member = Member.new(each(Role.all), 4)
  expect track(edit member, 2) == [4, 4]
}

test "a patrol walks to its loop, and then keeps going around" {
  var member = Member.new(:patrol, 0)
  member.patrol(corridor_zoo(), stops_at([2, 4]))
  expect track(edit member, 11) == [1, 2, 3, 4, 3, 2, 3, 4, 3, 2, 3]
}

test "new orders start from wherever the patrol has got to" {
  var member = Member.new(:patrol, 0)
  member.patrol(corridor_zoo(), stops_at([0, 9]))
  _ = track(edit member, 3)
  member.patrol(corridor_zoo(), stops_at([1]))
  expect track(edit member, 4) == [2, 1, 1, 1]
}

test "a patrol waits at a stop on every lap, but not when it's only passing over it" {
  var member = Member.new(:patrol, 0)
  member.patrol(corridor_zoo(), [Stop { cell: 2, wait: 2 }, Stop { cell: 4 }, Stop { cell: 0 }])
  expect track(edit member, 15) == [1, 2, 2, 2, 3, 4, 3, 2, 1, 0, 1, 2, 2, 2, 3]
}

test "a patrol that's sent off while on its first stop has reached it in that second" {
  var member = Member.new(:patrol, 0)
  member.patrol(corridor_zoo(), [Stop { cell: 0, wait: 2 }, Stop { cell: 2 }])
  expect track(edit member, 9) == [0, 0, 1, 2, 1, 0, 0, 0, 1]
}

test "a waiting patrol sees as usual, and a new order ends the wait" {
  var member = Member.new(:patrol, 0)
  member.patrol(corridor_zoo(), [Stop { cell: 1, wait: 60 }, Stop { cell: 9 }])
  expect track(edit member, 3) == [1, 1, 1]
  expect member.sees(corridor_zoo(), 4) and not member.sees(corridor_zoo(), 5)

  member.patrol(corridor_zoo(), stops_at([1, 3]))
  expect track(edit member, 2) == [2, 3]
}

// A plain model, from the owner's words: it heads for each stop in turn, and leaves it once the
// second of its arrival and its wait have gone by.
test "a patrol keeps to the timetable of any loop" (
  start: u8,
  picks: [(u8, paths.Wait); 4],
  n: u8,
) {
  var stops = List<Stop>()
  for (place, wait) in picks[..=n % 4] {
    if not stops.any(stop => stop.cell == place % 20) {
      stops.push(Stop { cell: place % 20, wait })
    }
  }

  var at = Int(start % 20), next = 0
  var reached: Int? = if at == stops[0].cell { 0 } else { none }
  var member = Member.new(:patrol, at)
  member.patrol(corridor_zoo(), stops)
  for second in 1..=600 {
    if reached is some(arrival) and second > arrival + stops[next].wait {
      (next, reached) = ((next + 1) % stops.size, none)
    }

    at += (stops[next].cell - at).sign()
    if reached is none and at == stops[next].cell { reached = second }
    member.advance()
    expect member.at == at
  }
}

test "a lookout sees little until three seconds after reaching the post" {
  var member = Member.new(:lookout, 0)
  member.post(corridor_zoo(), 2)
  expect track(edit member, 4) == [1, 2, 2, 2] and member.sight() == 1
  expect track(edit member, 1) == [2] and member.sight() == 6

  member.post(corridor_zoo(), 2)
  expect member.sight() == 6
}

test "a patrol that resumes a loop walks back to where it was, and finishes its wait" {
  var member = Member.new(:patrol, 0)
  member.patrol(corridor_zoo(), [Stop { cell: 2, wait: 3 }, Stop { cell: 4 }])
  expect track(edit member, 3) == [1, 2, 2]
  earlier = copy member
  member.patrol(corridor_zoo(), stops_at([9, 12]))
  expect track(edit member, 3) == [3, 4, 5]

  member.resume(corridor_zoo(), earlier)
  expect track(edit member, 13) == [4, 3, 2, 2, 2, 3, 4, 3, 2, 2, 2, 2, 3]
}

test "a lookout who walks back to a post has only what was left of the climb" {
  climbed = each(0..=3)
  var member = Member.new(:lookout, 0)
  member.post(corridor_zoo(), 1)
  _ = track(edit member, 1 + climbed)
  earlier = copy member
  member.post(corridor_zoo(), 3)
  _ = track(edit member, 9)

  member.resume(corridor_zoo(), earlier)
  for cell in [2, 1, 1, 1, 1][..5 - climbed] {
    expect member.sight() == 1 and track(edit member, 1) == [cell]
  }

  expect member.sight() == 6
}

test "a lookout's own post changes their route only if that's quicker, and not on a tie" {
  // They're at 5, and would walk back to `turn` and then to their post at 9, to finish a climb.
  (turn, climb_left, seconds) = each((4, 0, 6), (4, 1, 7), (4, 2, 7), (3, 0, 7))
  var member = Member.new(:lookout, 5)
  member.ahead = paths.walk(corridor_zoo(), 5, turn)
    + paths.walk(corridor_zoo(), turn, 9)
    + List.filled(climb_left, 9)
  before = copy member
  member.post(corridor_zoo(), 9)
  expect member.ahead.size == seconds and (member == before) == (before.ahead.size == seconds)
}

test "the team watches what any of them sees" {
  watched = watched_by([Member.new(:patrol, 0), Member.new(:lookout, 12)], corridor_zoo())
  for cell in 0..cell_count { expect watched[cell] == (cell is 0..=3 | 6..=18) }
}
