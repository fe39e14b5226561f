// The record of a drill, and the moments in it at which the sweep let her through.
import ./grid { Cell, is_step }
import ./scene { Scene }
import ./zoo { Zoo, is_open }

pub data Shot {
  scene: Scene,
  keeper_at: Cell,
  // For each of the staff, whether she has seen them yet.
  has_seen: List<Bool>,
}

// A shot for each second from 0. They're frozen because the program's state is copied at each key.
pub type Film = List<Frozen<Shot>>

// Whether each second has its shot, in which she has moved at most a cell, is on open ground, and
// is in the stripes unless she's seen.
pub spec fn is_lawful(film: Film, zoo: Zoo) -> Bool {
  every second in 0..film.size {
    (scene, cell) = (film[second].scene, film[second].keeper_at)
    scene.second == second
      and (second == 0 or is_step(film[second - 1].keeper_at, cell))
      and is_open(zoo, scene.closed, cell)
      and scene.striped[cell] != scene.watched[cell]
  }
}

// At `second`, she stepped unseen onto ground that the player had last held at `held_at`, by
// watching it or by closing its gate. There's no other way to clear ground.
pub data Slip { second: Size, held_at: Size }

// Crossings this close together are one getaway, as when she follows a patrol.
const getaway_seconds = 10

fn holds(scene: Scene, cell: Cell) -> Bool { scene.watched[cell] or scene.closed[cell] }

// Whether, at `held_at`, the player held the cell that she's on at `second`.
spec fn was_held(film: Film, second: Int, held_at: Int) -> Bool {
  if not 0 <= held_at < second < film.size { return false }
  cell = film[second].keeper_at
  film[held_at].scene.watched[cell] or film[held_at].scene.closed[cell]
}

spec fn is_unseen(film: Film, second: Int) -> Bool {
  0 <= second < film.size and film[second].scene.striped[film[second].keeper_at]
}

pub spec fn is_real(slip: Slip, film: Film) -> Bool {
  is_unseen(film, slip.second) and was_held(film, slip.second, slip.held_at)
}

// Whether she was ever unseen on ground that the player had held before.
pub spec fn got_through(film: Film) -> Bool {
  any second in 0..film.size { crosses(film, second, -1) }
}

// Whether she's unseen at `second`, on ground that has been held since the second `since`.
spec fn crosses(film: Film, second: Int, since: Int) -> Bool {
  is_unseen(film, second) and any held_at in since + 1..second { was_held(film, second, held_at) }
}

// Returns the second of her last crossing before this one, or -1 if there was none.
spec fn crossing_before(film: Film, second: Int) -> Int {
  if second <= 0 { return -1 }
  earlier = crossing_before(film, second - 1)
  if crosses(film, second - 1, earlier) { second - 1 } else { earlier }
}

spec fn is_slip_at(film: Film, second: Int) -> Bool {
  last = crossing_before(film, second)
  crosses(film, second, last) and (last == -1 or second - last > 10)
}

// Returns the times that she got through, in order. Once she has, the clearing that was done before
// then is spoiled, so only ground that's held afterward counts for the next.
pub fn slips(film: Film) -> List<Slip> {
  claim every slip in result { is_real(slip, film) }
  claim result.map(slip => slip.second)
    == range_list(0, film.size).filter(second => is_slip_at(film, second))
  claim every slip in result {
    every later in slip.held_at + 1..slip.second { not was_held(film, slip.second, later) }
  }

  // However crossings are grouped, the player is never wrongly told that there were none.
  claim result.is_empty() == not got_through(film)

  var found = List<Slip>(), last_crossing: Size? = none
  for second, shot in film {
    invariant crossing_before(film, second) == if last_crossing is some(last) { last } else { -1 }
    invariant found.map(slip => slip.second)
      == range_list(0, second).filter(past => is_slip_at(film, past))
    invariant found.is_empty() == (last_crossing is none)
    invariant found.is_empty() == not any past in 0..second { crosses(film, past, -1) }

    if not shot.scene.striped[shot.keeper_at] { continue }
    held_at =
      film[..second].find_last_where(past => holds(past.scene, shot.keeper_at)) else continue

    if last_crossing is some(last) and held_at <= last { continue }
    is_same_getaway = last_crossing is some(last) and second - last <= getaway_seconds
    if not is_same_getaway { found.push(Slip { second, held_at }) }
    last_crossing = second
  }

  found
}

pub spec fn is_worst(worst: Slip, slips: [Slip], film: Film) -> Bool {
  slips.has(worst) and every other in slips {
    (fewest, count) = (stripes_at(film, worst.second), stripes_at(film, other.second))
    fewest < count or (fewest == count and worst.second >= other.second)
  }
}

spec fn stripes_at(film: Film, second: Int) -> Int {
  if 0 <= second < film.size { film[second].scene.striped.count_of(true) } else { 0 }
}

// Returns the slip that cost the most, because the fewest cells were striped. Of equals, it's the
// latest.
pub fn worst_slip(film: Film, slips: [Slip]) -> Slip? {
  claim (result is none) == slips.is_empty()
  claim if result is some(worst) { is_worst(worst, slips, film) }

  slips.min_by(slip => (film[slip.second].scene.striped_count(), -slip.second))
}

pub type Cause = gate_opened | looked_away(Size)

// Returns what had last kept her off the ground that she slipped onto.
pub fn cause(slip: Slip, film: Film, zoo: Zoo) -> Cause {
  spec ground = film[slip.second].keeper_at
  spec then = film[slip.held_at].scene
  claim (result is :gate_opened) == then.closed[ground]
  claim if result is :looked_away(member) { then.team[member].sees(zoo, ground) }

  cell = film[slip.second].keeper_at
  scene = film[slip.held_at].scene
  if scene.closed[cell] { return :gate_opened }
  watcher =
    scene.team.find_where(member => member.sees(zoo, cell)) else panic("the ground was held")
  :looked_away(watcher)
}
