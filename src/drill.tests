import ./grid { column_of, row_of }
import ./helpers { corridor, drill_in, run_to_end, stops_at }

test "a patrol that walks down a dead end clears every stripe and finds her" {
  var drill = drill_in(corridor())
  drill.send_patrol(0, stops_at([19, 0]))
  run_to_end(edit drill)
  expect drill.outcome == :found and drill.scene.striped_count() == 0 and drill.scene.second == 16
}

test "if nobody looks, time runs out, and then nothing moves" {
  var drill = drill_in(corridor(), seconds: 5)
  run_to_end(edit drill)
  drill.advance()
  drill.call_off()
  expect drill.outcome == :out_of_time and drill.scene.second == 5
}

test "a gate swings at the next second, and there are only so many padlocks" {
  var drill = drill_in("@@          []  []  ")
  expect drill.toggle_gate(6) and not drill.toggle_gate(8) and not drill.scene.closed[6]
  drill.advance()
  expect drill.scene.closed[6] and not drill.scene.striped[6] and drill.scene.striped[8]
  expect drill.toggle_gate(6) and drill.toggle_gate(8) and drill.spare_padlocks() == 0
}

test "the film is released when the drill is over, and has her place in each second" {
  var drill = drill_in(corridor())
  var path: List<Cell> = [drill.keeper.at]
  drill.send_patrol(0, stops_at([19, 0]))
  while drill.released_film() is none {
    drill.advance()
    path.push(drill.keeper.at)
  }

  shots = drill.released_film() else panic("it's over")
  expect shots.map(each => each.keeper_at) == path and path.size == 17
  expect shots[0].has_seen == [false] and shots[16].has_seen == [true]
}

// Each number picks one of the things that the order could be about.
type Order = loop_through(u8, [(u8, u8); 3]) | post(u8) | toggle(u8) | undo(u8) | wait

fn Drill.give(edit self, order: Order) {
  var open = List<Cell>()
  for cell in 0..cell_count {
    if not @zoo.is_wall(cell) { open.push(cell) }
  }

  gates = open.filter(cell => @zoo.ground[cell] is :gateway)
  match order {
    :loop_through(who, picks) => {
      stops = picks.map(((place, wait)) => Stop {
        cell: open[Int(place) * 37 % open.size],
        wait: [0, 0, 0, 1, 2, 5, 60][wait % 7],
      })

      @send_patrol(who % @level.patrols, stops)
    }
    :post(n) => @post_lookout(@level.patrols, open[Int(n) * 37 % open.size])
    :toggle(n) => _ = @toggle_gate(gates[n % gates.size])
    :undo(n) => {
      who = n % @undos.size
      if @undos[who] is :back_to(_) { @undo_order(who) }
    }
    :wait => {}
  }
}

// A plain model, from the words of the spec: it follows a crowd of keepers who take every move that
// there is, and loses the ones who are seen or walk into something.
fn survivors(crowd: Set<(Int, Int)>, drill: Drill) -> Set<(Int, Int)> {
  var next = Set<(Int, Int)>()
  for (x, y) in crowd {
    for (column, row) in [(x, y), (x - 1, y), (x + 1, y), (x, y - 1), (x, y + 1)] {
      cell = row * 29 + column
      is_blocked = drill.zoo.ground[cell] is :hedge | :pen | :pond or drill.padlocked[cell]
      is_seen = drill.scene.team.any(member => member.sees(drill.zoo, cell))
      if not is_blocked and not is_seen { next.add((column, row)) }
    }
  }

  next
}

fn places(scene: Scene) -> Set<(Int, Int)> {
  Set.of(scene.striped_cells().map(cell => (column_of(cell), row_of(cell))))
}

test "under any orders, the stripes are where a crowd of keepers could be" (
  seed: Int,
  level: u8,
  orders: [Order; 6],
) {
  set_time_limit(120s)
  var drill = Drill.new(levels.all[level % levels.all.size], seed)
  var crowd = places(drill.scene)
  for order in orders {
    drill.give(order)
    for _ in 0..6 {
      drill.advance()
      crowd = survivors(crowd, drill)
      expect places(drill.scene) == crowd and drill.scene.striped_count() == crowd.size
      if drill.outcome is not none { return }
      expect crowd.has((column_of(drill.keeper.at), row_of(drill.keeper.at)))
    }
  }
}

// This goes by the stripes, where the replay goes by what was watched or gated.
test "under any orders, her first slip is her first unseen step onto ground that has been clear" (
  seed: Int,
  level: u8,
  orders: [Order; 3],
) {
  set_time_limit(120s)
  var drill = Drill.new(levels.all[level % levels.all.size], seed)
  var cleared = Set<Cell>(), first_slip: Int? = none
  for order in orders {
    drill.give(order)
    for _ in 0..15 {
      for cell in 0..cell_count {
        if not drill.scene.striped[cell] { cleared.add(cell) }
      }

      drill.advance()
      if first_slip is none and drill.outcome is none and cleared.has(drill.keeper.at) {
        first_slip = drill.scene.second
      }
    }
  }

  expect film.slips(drill.film).first()?.second == first_slip
}

test "until she spots anybody, her route is the same whatever the staff are told" (
  seed: Int,
  level: u8,
  orders: [Order; 3],
) {
  set_time_limit(120s)
  var quiet = Drill.new(levels.all[level % levels.all.size], seed)
  var busy = copy quiet
  for order in orders {
    if order is not :toggle(_) { busy.give(order) }  // She hears the gates.
    for _ in 0..6 {
      quiet.advance()
      busy.advance()
      if (quiet.keeper.notes + busy.keeper.notes).any(note => note is not none) { return }
      expect busy.keeper.at == quiet.keeper.at
    }
  }
}

// Starts a drill, and gives these orders three seconds apart.
fn after_orders(seed: Int, level: u8, orders: [Order]) -> Drill {
  var drill = Drill.new(levels.all[level % levels.all.size], seed)
  for order in orders {
    drill.give(order)
    for _ in 0..3 { drill.advance() }
  }

  drill
}

// Sends somebody to a place that's no part of their orders.
fn Drill.send_astray(edit self, who: Size, pick: u8) {
  member = @scene.team[who]
  cells =
    @film[0].scene.striped_cells().filter(cell => cell != (member.ahead.last() else member.at))
  cell = cells[Int(pick) * 37 % cells.size]
  if member.role is :patrol {
    @send_patrol(who, stops_at([cell]))
  } else {
    @post_lookout(who, cell)
  }
}

test "after any orders, one that's undone in the same second makes no difference to the film" (
  seed: Int,
  level: u8,
  orders: [Order; 4],
  stray: (u8, u8),
  later: [Order; 3],
) {
  set_time_limit(120s)
  var plain = after_orders(seed, level, orders)
  var undone = copy plain
  who = stray.0 % plain.scene.team.size
  undone.send_astray(who, stray.1)
  undone.undo_order(who)
  for order in later {
    for _ in 0..3 {
      plain.advance()
      undone.advance()
    }

    if order is :undo(_) { continue }  // The stray order has used up that person's one undo.
    plain.give(order)
    undone.give(order)
  }

  expect undone.film == plain.film and undone.keeper == plain.keeper and undone.scene == plain.scene
}

// A plain model, from the owner's words: a double keeps the earlier orders, and is held still until
// the real person is back beside them.
test "however late an order is undone, they go straight back and carry on, and nobody else changes" (
  seed: Int,
  level: u8,
  orders: [Order; 4],
  stray: (u8, u8),
  delay: u8,
) {
  set_time_limit(120s)
  var drill = after_orders(seed, level, orders)
  who = stray.0 % drill.scene.team.size
  var double = copy drill.scene.team[who]
  drill.send_astray(who, stray.1)
  for _ in 0..delay % 20 { drill.advance() }

  before = copy drill.scene.team
  drill.undo_order(who)
  for index, other in drill.scene.team {
    expect other.at == before[index].at and (index == who or other == before[index])
  }

  var member = copy drill.scene.team[who]
  steps_back = paths.distances(drill.zoo, double.at)[member.at] else panic("it's connected")
  for _ in 0..steps_back { member.advance() }
  for _ in 0..200 {
    expect member.at == double.at and member.sight() == double.sight()
    member.advance()
    double.advance()
  }
}
