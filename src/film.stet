// The record of a drill, and the moments in it at which the sweep let her through.
import ./grid { Cell }
import ./scene { Scene }
import ./zoo { Zoo }

pub data Shot {
  scene: Scene,
  keeper_at: Cell,
  // For each of the staff, whether she has seen them yet.
  has_seen: List<Bool>,
}

// A shot for each second from 0. They're frozen because the program's state is copied at each key.
pub type Film = List<Frozen<Shot>>

// At `second`, she stepped unseen onto ground that the player had last held at `held_at`, by
// watching it or by closing its gate. There's no other way to clear ground.
pub data Slip { second: Size, held_at: Size }

// Crossings this close together are one getaway, as when she follows a patrol.
const getaway_seconds = 10

fn holds(scene: Scene, cell: Cell) -> Bool { scene.watched[cell] or scene.closed[cell] }

spec fn is_real(slip: Slip, film: Film) -> Bool {
  if not slip.held_at < slip.second < film.size { return false }
  cell = film[slip.second].keeper_at
  earlier = film[slip.held_at].scene
  (earlier.watched[cell] or earlier.closed[cell]) and film[slip.second].scene.striped[cell]
}

// Returns the times that she got through, in order. Once she has, the clearing that was done before
// then is spoiled, so only ground that's held afterward counts for the next.
pub fn slips(film: Film) -> List<Slip> {
  claim every slip in result { is_real(slip, film) }

  var found = List<Slip>(), last_crossing: Size? = none
  for second, shot in film {
    if not shot.scene.striped[shot.keeper_at] { continue }
    held_at =
      film[..second].find_last_where(past => holds(past.scene, shot.keeper_at)) else continue

    if last_crossing is some(last) and held_at <= last { continue }
    is_same_getaway = last_crossing is some(last) and second - last <= getaway_seconds
    if not is_same_getaway { found.push(Slip { second, held_at }) }
    last_crossing = second
  }

  found
}

// Returns the slip that cost the most, because the fewest cells were striped. Of equals, it's the
// latest.
pub fn worst_slip(film: Film, slips: [Slip]) -> Slip? {
  slips.min_by(slip => (film[slip.second].scene.striped_count(), -slip.second))
}

pub type Cause = gate_opened | looked_away(Size)

// Returns what had last kept her off the ground that she slipped onto.
pub fn cause(slip: Slip, film: Film, zoo: Zoo) -> Cause {
  cell = film[slip.second].keeper_at
  scene = film[slip.held_at].scene
  if scene.closed[cell] { return :gate_opened }
  watcher =
    scene.team.find_where(member => member.sees(zoo, cell)) else panic("the ground was held")
  :looked_away(watcher)
}
