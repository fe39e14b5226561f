import ./helpers { corridor, drill_in }

// Returns orders with a loop half drawn through these cells of a corridor, and the cursor at `to`.
fn half_drawn(edit drill: Drill, stops: [Int], to: Int) -> Orders {
  var orders = Orders.new(drill)
  for stop in stops {
    orders.move_cursor(stop - orders.cursor, 0)
    orders.confirm(edit drill)
  }

  orders.move_cursor(to - orders.cursor, 0)
  orders
}

fn LookAhead.counts(self) -> List<Size> { @scenes.map(scene => scene.striped_count()) }

test "it goes 120 seconds on from the present, or to the end of the clock" {
  (now, end) = each((0, 120), (9, 129), (10, 130), (11, 130), (129, 130))
  var drill = drill_in(corridor(20), seconds: 130)
  for _ in 0..now { drill.advance() }
  look = LookAhead.of(drill, Orders.new(drill))
  expect look.scenes.map(scene => scene.second) == List.filled_by(end - now + 1, i => now + i)
}

test "it ends at the first second with no stripes" {
  var drill = drill_in(corridor(8))
  orders = half_drawn(edit drill, [7, 0], to: 0)
  look = LookAhead.of(drill, orders)
  expect look.counts() == [4, 3, 2, 1, 0] and look.cleanest() == 4
}

test "a half-drawn loop counts, with no stop at the cursor" {
  var drill = drill_in(corridor(8))
  orders = half_drawn(edit drill, [0, 2], to: 7)
  expect LookAhead.of(drill, orders).counts()[..7] == [4, 3, 2, 3, 4, 3, 2]
}

test "the cleanest second is the earliest of equals, and may be the present" {
  var drill = drill_in(corridor(8))
  expect LookAhead.of(drill, Orders.new(drill)).cleanest() == 0
  orders = half_drawn(edit drill, [0, 2], to: 2)
  expect LookAhead.of(drill, orders).cleanest() == 2
}

test "an unbroken run of leaks counts once, at its start" {
  var drill = drill_in(corridor(12), seconds: 13)
  orders = half_drawn(edit drill, [0, 3], to: 3)
  look = LookAhead.of(drill, orders)
  expect look.counts() == [8, 7, 6, 5, 6, 7, 8, 7, 6, 5, 6, 7, 8, 7] and look.leaks == [4, 10]
  expect newly_striped(look.scenes, 4) == [6] and newly_striped(look.scenes, 5) == [5]
}

test "the present is never a leak, so a run that's under way counts from the next second" {
  var drill = drill_in(corridor(12), seconds: 13)
  var orders = half_drawn(edit drill, [0, 3], to: 3)
  orders.confirm(edit drill)
  (now, expected) = each((4, [1, 6][..]), (6, [4][..]))
  for _ in 0..now { drill.advance() }
  look = LookAhead.of(drill, orders)
  expect look.leaks == expected and newly_striped(look.scenes, 0).is_empty()
}
