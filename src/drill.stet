// A drill, from the keeper's head start until she's found or time runs out. Only this module knows
// where she is.
part drill_proofs

import random
import ./film { Film, Shot }
import ./grid { Cell, Layer, cell_count, is_step }
import ./keeper { Keeper }
import ./levels { Level }
import ./paths { Stop }
import ./scene { Scene }
import ./staff { Member }
import ./stripes
import ./zoo { Zoo, is_open }

pub type Outcome = found | out_of_time | called_off

// What undoing somebody's latest order would do. `back_to` holds them as they were just before it.
// This is kept out of the scene, so that an undone order leaves no trace in the film or her notes.
pub type Undo = no_order_yet | back_to(Member) | already_undone

pub type Drill {
  pub readonly level: Level,
  pub readonly zoo: Zoo,
  pub readonly scene: Scene,
  // The gates that will be closed from the next second on. If gates swung at once, a player could
  // stop the clock and wipe the stripes from every gateway with one padlock.
  pub readonly padlocked: Layer,
  // One for each of the staff.
  pub readonly undos: List<Undo>,
  pub readonly outcome: Outcome? = none,
  keeper: Keeper,
  film: Film,
}
  // She's inside the striped area until she's found.
  claim @outcome == :found or @scene.striped[@keeper.at]
  // She's found if somebody sees her, and in no other way.
  claim (@outcome == :found) == @scene.watched[@keeper.at]
  // She's never in a wall or a closed gate, and never jumps over one.
  claim is_open(@zoo, @scene.closed, @keeper.at)
  claim every method { is_step(old @keeper.at, @keeper.at) }
  // She only moves, and the stripes only change, as a second passes.
  claim every method except [advance] {
    @keeper == old @keeper
      and @scene.striped == old @scene.striped
      and @scene.closed == old @scene.closed
      and @scene.watched == old @scene.watched
  }
  claim @keeper.notes.size == @scene.team.size
  // No order ends the drill, or starts it again.
  claim every method except [advance, call_off] { @outcome == old @outcome }
  claim every method { @zoo == old @zoo and @level == old @level }
  // Only gateways are ever closed, and no more of them than there are padlocks.
  claim can_padlock(@padlocked, @zoo, @level) and can_padlock(@scene.closed, @zoo, @level)
  claim every method except [toggle_gate] { @padlocked == old @padlocked }
  // The staff are never in a wall. They move a cell at a time, and only as a second passes.
  claim every member in @scene.team { staff.keeps_to_paths(member, @zoo) }
  claim every method {
    @scene.team.size == old @scene.team.size
      and every i in 0..@scene.team.size { is_step((old @scene.team)[i].at, @scene.team[i].at) }
  }
  claim every method except [advance] {
    every i in 0..@scene.team.size { @scene.team[i].at == (old @scene.team)[i].at }
  }
  // Each person has one order to undo, and only their next order or its undoing replaces it.
  claim @undos.size == @scene.team.size and every i in 0..@undos.size {
    if @undos[i] is :back_to(earlier) {
      earlier.role == @scene.team[i].role and staff.keeps_to_paths(earlier, @zoo)
    }
  }
  claim every method except [send_patrol, post_lookout, undo_order] { @undos == old @undos }
  // The film has her true place in each second, and none is changed afterward.
  claim @film.size == @scene.second + 1 and @film[@film.size - 1].keeper_at == @keeper.at
  claim film.is_lawful(@film, @zoo)
  claim every method {
    @film.size >= old @film.size
      and every second in 0..old @film.size { @film[second] == (old @film)[second] }
      and @film.size <= old @film.size + 1
  }

spec fn can_padlock(gates: Layer, zoo: Zoo, level: Level) -> Bool {
  gates.count_of(true) <= level.padlocks
    and every cell in 0..cell_count { not gates[cell] or zoo.ground[cell] is :gateway }
}

pub fn Drill.new(level: Level, seed: Int) -> Drill {
  claim result.outcome is none and result.level == level
  claim result.film.size == 1 and is_shot_of(result.film[0], result.scene, result.keeper)
  claim result.scene.team.size == level.patrols + level.lookouts
  claim every member in result.scene.team { member.at == result.zoo.entrance }
  claim not result.padlocked.has(true) and not result.scene.closed.has(true)
  claim every undo in result.undos { undo is :no_order_yet }
  claim every note in result.keeper.notes { note is none }
  claim every cell in 0..cell_count {
    result.scene.watched[cell] == result.scene.team.any(member => member.sees(result.zoo, cell))
  }

  claim every cell in 0..cell_count {
    result.scene.striped[cell]
      == (not result.zoo.is_wall(cell)
        and not result.scene.team.any(member => member.sees(result.zoo, cell)))
  }

  zoo = Zoo.new(level.drawing)
  team = List.filled(level.patrols, Member.new(:patrol, zoo.entrance))
    + List.filled(level.lookouts, Member.new(:lookout, zoo.entrance))
  scene = Scene.new(zoo, team)
  keeper = Keeper.new(hiding_place(zoo, scene, seed), team.size, seed)
  undos = List.filled(team.size, Undo.no_order_yet)
  Drill { level, zoo, scene, padlocked: scene.closed, undos, keeper, film: [shot(scene, keeper)] }
}

spec fn is_shot_of(taken: Shot, scene: Scene, keeper: Keeper) -> Bool {
  taken.scene == scene
    and taken.keeper_at == keeper.at
    and taken.has_seen == keeper.notes.map(note => note is not none)
}

fn shot(scene: Scene, keeper: Keeper) -> Frozen<Shot> {
  has_seen = keeper.notes.map(note => note is not none)
  Frozen.of(Shot { scene, keeper_at: keeper.at, has_seen })
}

// She could start on any striped cell, but of three she takes the farthest from the entrance.
fn hiding_place(zoo: Zoo, scene: Scene, seed: Int) -> Cell {
  claim scene.striped[result]

  cells = scene.striped_cells()
  distances = paths.distances(zoo, zoo.entrance)
  var rng = random.new(seed)
  choices = [
    cells[rng.below(cells.size)],
    cells[rng.below(cells.size)],
    cells[rng.below(cells.size)],
  ]
  choices.max_by(cell => distances[cell] else panic("every path in a zoo is connected"))
    else panic("there are three choices")
}

// Runs the drill for one second, in which the gates swing and everybody moves at once.
pub fn Drill.advance(edit self) {
  claim if old @outcome is not none { identical(self, old self) }
  claim if old @outcome is none {
    @scene.closed == old @padlocked
      and stripes.is_spread(old @scene.striped, @scene.striped, @zoo, @scene.closed, @scene.watched)
  }

  claim if old @outcome is none {
    every cell in 0..cell_count {
      @scene.watched[cell] == @scene.team.any(member => member.sees(@zoo, cell))
    }
  }

  // What the player sees next doesn't depend on where she is.
  claim if old @outcome is none { @scene == (old @scene).next(@zoo, old @padlocked) }

  // She chooses from where the staff are before they move.
  claim if old @outcome is none {
    @keeper == (old @keeper).moved(@zoo, @scene.closed, old @scene.team, @scene.second)
  }

  // The film gains a shot of this very second.
  claim if old @outcome is none {
    @film.size == old @film.size + 1 and is_shot_of(@film[@film.size - 1], @scene, @keeper)
  }

  claim if old @outcome is none and @outcome != :found {
    if @scene.second < @level.seconds { @outcome is none } else { @outcome == :out_of_time }
  }

  if @outcome is not none { return }

  scene = @scene.next(@zoo, @padlocked)
  @keeper = @keeper.moved(@zoo, scene.closed, @scene.team, scene.second)
  @scene = scene
  @film.push(shot(@scene, @keeper))
  if @scene.watched[@keeper.at] {
    @outcome = :found
  } else if @scene.second >= @level.seconds {
    @outcome = :out_of_time
  }
}

pub fn Drill.call_off(edit self) {
  claim if old @outcome is none { @outcome == :called_off } else { @outcome == old @outcome }

  if @outcome is none { @outcome = :called_off }
}

// This is the only way for other modules to learn where she has been.
pub fn Drill.released_film(self) -> Film? {
  claim (result is none) == (@outcome is none)
  claim if result is some(shots) { shots == @film and film.is_lawful(shots, @zoo) }

  if @outcome is none { none } else { @film }
}

pub fn Drill.striped_count_at(self, second: Size) -> Size {
  require second <= @scene.second

  claim result == @film[second].scene.striped.count_of(true)

  @film[second].scene.striped_count()
}

pub fn Drill.send_patrol(edit self, member: Size, stops: [Stop]) {
  require member < @scene.team.size and @scene.team[member].role is :patrol
  require not stops.is_empty() and stops.all(stop => not @zoo.is_wall(stop.cell))

  claim staff.is_sent_around(@scene.team[member], stops)
  claim @scene.team.without(member) == (old @scene.team).without(member)
  claim @undos[member] == :back_to((old @scene.team)[member])
  claim @undos.without(member) == (old @undos).without(member)

  @undos[member] = :back_to(@scene.team[member])
  @scene.team[member].patrol(@zoo, stops)
}

pub fn Drill.post_lookout(edit self, member: Size, post: Cell) {
  require member < @scene.team.size and @scene.team[member].role is :lookout
  require not @zoo.is_wall(post)

  claim paths.end_of_walk(@scene.team[member].at, @scene.team[member].ahead) == post
  claim @scene.team.without(member) == (old @scene.team).without(member)

  // Their own post is an order exactly when going straight there and climbing is quicker.
  spec earlier = (old @scene.team)[member]
  spec straight = paths.walk(old @zoo, earlier.at, post).size + 3
  claim if paths.end_of_walk(earlier.at, earlier.ahead) == post and earlier.ahead.size <= straight {
    @scene == old @scene and @undos == old @undos
  } else {
    @undos[member] == :back_to(earlier) and @scene.team[member].ahead.size == straight
  }

  claim @undos.without(member) == (old @undos).without(member)

  before = @scene.team[member]
  @scene.team[member].post(@zoo, post)

  // A post that changes nothing isn't an order.
  if @scene.team[member] != before { @undos[member] = :back_to(before) }
}

// Undoes somebody's latest order. There has to be one that isn't undone yet.
pub fn Drill.undo_order(edit self, member: Size) {
  require member < @scene.team.size

  claim (old @undos)[member] is :back_to(earlier)
    and staff.has_resumed(@scene.team[member], earlier)
  claim @undos[member] is :already_undone
  claim @scene.team.without(member) == (old @scene.team).without(member)
  claim @undos.without(member) == (old @undos).without(member)

  :back_to(earlier) =
    replace(edit @undos[member], :already_undone) else panic("there's no order to undo")
  @scene.team[member].resume(@zoo, earlier)
}

pub fn Drill.spare_padlocks(self) -> Int {
  claim result >= 0 and result + @padlocked.count_of(true) == @level.padlocks

  @level.padlocks - @padlocked.count(is_used => is_used)
}

// Padlocks a gate, or takes its padlock off. Returns false if there's none to spare.
pub fn Drill.toggle_gate(edit self, gate: Cell) -> Bool {
  require @zoo.ground[gate] is :gateway

  // A gate can always be opened, and can be closed whenever there's a padlock to spare.
  claim result == ((old @padlocked)[gate] or (old @padlocked).count_of(true) < @level.padlocks)
  claim every cell in 0..cell_count {
    (@padlocked[cell] != (old @padlocked)[cell]) == (result and cell == gate)
  }

  if not @padlocked[gate] and @spare_padlocks() <= 0 { return false }
  @padlocked[gate] = not @padlocked[gate]
  true
}
