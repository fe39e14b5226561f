// The keeper in the zebra suit. She knows the zoo and hears the gates, but all that she knows of
// the staff is what she has seen of them.
import random
import ./grid { Cell, Layer, cell_count, is_step }
import ./paths
import ./sight
import ./staff { Member }
import ./zoo { Zoo, is_open }

// She spots nets and ladders over the hedges from this many cells farther than their owners see,
// which is just enough to turn back when they're walking toward each other.
const spotting_margin = 2
const clear_sight = 12

const seconds_planned = 40
const seconds_per_hideout = 45

// What a plan is worth to her. Staying unseen for one more second outweighs everything else.
const worth_of_unseen_second = 1_000_000
const cost_of_close_call = 12

pub type Keeper {
  pub readonly at: Cell,
  // For each of the staff, where she reckons that they are and what they're doing, or none if she
  // has never seen them. It's wrong if their orders have changed since.
  pub readonly notes: List<Member?>,
  // Where she'd like to be, if the patrols let her get there.
  hideout: Cell,
  seed: Int,
}

pub fn Keeper.new(at: Cell, team_size: Size, seed: Int) -> Keeper {
  claim result.at == at and result.notes.size == team_size
  claim every note in result.notes { note is none }

  Keeper { at, notes: List.filled(team_size, none), hideout: at, seed }
}

// The distances are written out as NOTES.md has them, so that a wrong constant is noticed.
spec fn is_spotted(zoo: Zoo, from: Cell, member: Member) -> Bool {
  sight.is_in_view(zoo, from, member.at, 12)
    or sight.is_in_range(from, member.at, if member.role is :patrol { 5 } else { 8 })
}

pub fn can_spot(zoo: Zoo, from: Cell, member: Member) -> Bool {
  claim result == is_spotted(zoo, from, member)

  sight.is_within(from, member.at, member.role.best_sight + spotting_margin)
    or sight.can_see(zoo, from, member.at, clear_sight)
}

spec fn spotted(zoo: Zoo, from: Cell, team: [Member]) -> [Member?] {
  team.map(member => if is_spotted(zoo, from, member) { member } else { none })
}

// Returns the team with none in place of each person whom she can't see.
fn sightings(zoo: Zoo, from: Cell, team: [Member]) -> List<Member?> {
  claim never panics
  claim identical(result, spotted(zoo, from, team))

  team.map(member => if can_spot(zoo, from, member) { member } else { none })
}

// Whether the second note is the first, a second later.
spec fn follows(before: Member?, after: Member?) -> Bool {
  if before is some(known) { after is some(next) and staff.has_advanced(known, next) }
}

// Whether one of the people who were in her sight, and are now where her notes say, sees the cell.
spec fn is_exposed(zoo: Zoo, cell: Cell, seen: [Member?], notes: [Member?]) -> Bool {
  any i in 0..min(seen.size, notes.size) {
    seen[i] is not none and notes[i] is some(member) and member.sees(zoo, cell)
  }
}

// Returns her a second later, when she has looked around and made her move.
pub fn Keeper.moved(self, zoo: Zoo, closed: Layer, team: [Member], second: Int) -> Keeper {
  claim is_step(@at, result.at) and is_open(zoo, closed, result.at)

  // She has notes on exactly the people whom she has ever spotted.
  claim result.notes.size == @notes.size
  claim if team.size == @notes.size {
    every i in 0..team.size {
      (result.notes[i] is not none) == (@notes[i] is not none or is_spotted(zoo, @at, team[i]))
    }
  }

  // She's right about everybody whom she can spot, and takes the rest to keep to their old orders.
  claim if team.size == @notes.size {
    every i in 0..team.size {
      follows(if is_spotted(zoo, @at, team[i]) { team[i] } else { @notes[i] }, result.notes[i])
    }
  }

  // None of them sees her, unless they see every cell that she could have stepped to.
  claim if is_exposed(zoo, result.at, spotted(zoo, @at, team), result.notes) {
    every cell in 0..cell_count {
      if is_step(@at, cell) and is_open(zoo, closed, cell) {
        is_exposed(zoo, cell, spotted(zoo, @at, team), result.notes)
      }
    }
  }

  @act_on(sightings(zoo, @at, team), zoo, closed, second)
}

// Where the people whom she can't see are, and what their orders are, makes no difference to her.
pub proof fn ignores_unseen(
  keeper: Keeper,
  zoo: Zoo,
  closed: Layer,
  team: [Member],
  other_team: [Member],
  second: Int,
) {
  require team.size == other_team.size
  require every i in 0..team.size {
    team[i] == other_team[i]
      or not (is_spotted(zoo, keeper.at, team[i]) or is_spotted(zoo, keeper.at, other_team[i]))
  }

  claim if keeper.moved(zoo, closed, team, second) returns next {
    keeper.moved(zoo, closed, other_team, second) == next
  }

  prove identical(sightings(zoo, keeper.at, team), sightings(zoo, keeper.at, other_team))
}

fn Keeper.act_on(self, seen: [Member?], zoo: Zoo, closed: Layer, second: Int) -> Keeper {
  claim is_step(@at, result.at) and is_open(zoo, closed, result.at)
  claim result.notes == notes_for_next_second(@notes, seen)

  notes = notes_for_next_second(@notes, seen)
  hideout = if second % seconds_per_hideout == 1 {
    var rng = random.stream(@seed, second)
    pick_hideout(zoo, closed, @at, edit rng)
  } else {
    @hideout
  }

  worth = worth_of_cells(zoo, closed, notes.filter_map(note => note), hideout)
  at = best_step(zoo, closed, @at, watched_for_sure(zoo, seen, notes), worth)
  Keeper { at, notes, hideout, seed: @seed }
}

// Returns what the people in her sight are about to watch. About the others, she may be wrong.
fn watched_for_sure(zoo: Zoo, seen: [Member?], notes: [Member?]) -> Layer {
  claim every cell in 0..cell_count { result[cell] == is_exposed(zoo, cell, seen, notes) }

  var in_sight = List<Member>()
  for index, note in notes {
    invariant every cell in 0..cell_count {
      in_sight.any(member => member.sees(zoo, cell)) == is_exposed(zoo, cell, seen, notes[..index])
    }

    if seen[index] is not none and note is some(member) { in_sight.push(member) }
  }

  staff.watched_by(in_sight, zoo)
}

// Even if no step is worth anything, she takes one that isn't sure to be watched.
fn best_step(
  zoo: Zoo,
  closed: Layer,
  from: Cell,
  watched: Layer,
  worth: [Int; cell_count],
) -> Cell {
  claim is_step(from, result) and is_open(zoo, closed, result)
  claim every cell in 0..cell_count {
    if watched[result] and is_step(from, cell) and is_open(zoo, closed, cell) { watched[cell] }
  }

  steps = grid.steps_from(from).filter(cell => zoo.admits(closed, cell))
  steps.max_by(cell => (not watched[cell], worth[cell]))
    else panic("there's a path beside every gateway")
}

fn notes_for_next_second(notes: [Member?], seen: [Member?]) -> List<Member?> {
  claim result.size == notes.size
  claim every i in 0..notes.size {
    (result[i] is none) == (seen[i] is none and notes[i] is none)
      and follows(seen[i] else notes[i], result[i])
  }

  var next = List.filled_by(notes.size, i => seen[i] else notes[i])
  for edit note in next {
    if edit note is some(member) { member.advance() }
  }

  next
}

// She keeps changing her hiding place, so ground that was searched long ago isn't safe.
fn pick_hideout(zoo: Zoo, closed: Layer, from: Cell, edit rng: random.Rng) -> Cell {
  distances = paths.distances(zoo, from, closed)
  var reachable: List<Cell> = [from]
  for cell, distance in distances {
    if distance is not none { reachable.push(cell) }
  }

  reachable[rng.below(reachable.size)]
}

// Returns what these people will be watching in each second of her plan, if they keep to their
// orders.
fn forecast(zoo: Zoo, take known: List<Member>) -> List<Layer> {
  var watches = List<Layer>()
  for _ in 0..seconds_planned {
    watches.push(staff.watched_by(known, zoo))
    for edit member in known { member.advance() }
  }

  watches
}

// Returns the worth of the best plan that starts by stepping to each cell, which is 0 if she'd be
// seen there. It works back from the last second of the forecast.
fn worth_of_cells(
  zoo: Zoo,
  closed: Layer,
  take known: List<Member>,
  hideout: Cell,
) -> [Int; cell_count] {
  distances = paths.distances(zoo, hideout, closed)
  watches = forecast(zoo, known)
  var later = [0; cell_count]
  for watched in reverse watches {
    var now = [0; cell_count]
    for cell in 0..cell_count {
      if watched[cell] or not zoo.admits(closed, cell) { continue }

      var best = 0, cost = distances[cell] else 0  // If she's cut off from it, anywhere will do.
      for next in grid.steps_from(cell) {
        best = max(best, later[next])
        if watched[next] { cost += cost_of_close_call }
      }

      now[cell] = best + worth_of_unseen_second - cost
    }

    later = now
  }

  later
}
