// Giving orders: the cursor, who is selected, and the loop that's being drawn.
import ./drill { Drill }
import ./grid { Cell, cell_count }
import ./paths { Stop }
import ./scene { Scene }
import ./staff { Role }
import ./zoo { Zoo }

// An order that's refused fails with one of these.
pub table Refusal | message: Str {
  not_a_path      | "Nobody can stand there. Move the cursor onto a path."
  no_padlock      | "Every padlock is in use. Open another gate first."
  not_a_stop      | "Only a stop can have a wait. Move onto one in the loop that you're drawing."
  not_a_patrol    | "A lookout has no stops to wait at. Choose a patrol, and draw a loop."
  no_order_yet    | "There's no order to undo. This person hasn't had one in this drill."
  already_undone  | "There's no order to undo. This person's latest is already undone."
  loop_not_sent   | "Send this loop off with Enter on a stop, or drop it with Esc."
}

pub type Orders {
  pub readonly cursor: Cell,
  pub readonly selected: Size = 0,
  // The stops of the selected patrol's new loop, so far.
  pub readonly stops: List<Stop> = [],
}
  // A stop goes only when the player takes it back, drops the loop or sends it off.
  claim every method except [take_back_stop, drop_loop, confirm] {
    @stops.size == old @stops.size and every i, stop in old @stops { @stops[i].cell == stop.cell }
  }
  // A half-drawn loop never passes to somebody else.
  claim every method { (old @stops).is_empty() or @selected == old @selected }

pub fn Orders.new(drill: Drill) -> Orders { Orders { cursor: drill.zoo.entrance } }

pub fn Orders.selected_role(self, scene: Scene) -> Role { scene.team[@selected].role }

// Returns a position in `stops`.
pub fn Orders.stop_at_cursor(self) -> Size? { @stops.find_where(stop => stop.cell == @cursor) }

pub fn Orders.move_cursor(edit self, across: Int, down: Int) {
  if grid.offset(@cursor, across, down) is some(next) { @cursor = next }
}

// Moves the cursor in a straight line to the next corner, side path, gate or dead end. It jumps
// over walls.
pub fn Orders.run_cursor(edit self, zoo: Zoo, across: Int, down: Int) {
  var at = @cursor
  while grid.offset(at, across, down) is some(next) {
    is_landing = zoo.is_wall(at)
    at = next
    if zoo.is_wall(at) { continue }

    @cursor = at
    is_passage = is_open_at(zoo, at, across, down)
      and not is_open_at(zoo, at, down, across)
      and not is_open_at(zoo, at, -down, -across)
    if is_landing or not is_passage or zoo.ground[at] is :gateway { return }
  }
}

fn is_open_at(zoo: Zoo, from: Cell, across: Int, down: Int) -> Bool {
  grid.offset(from, across, down) is some(cell) and not zoo.is_wall(cell)
}

// Nobody else can be chosen while a loop is half drawn.
pub fn Orders.select(edit self, member: Size) {
  claim succeeds == (@selected == member)
  claim if @stops.is_empty() { @selected == member }

  if member != @selected and not @stops.is_empty() { fail Refusal.loop_not_sent }
  @selected = member
}

pub fn Orders.drop_loop(edit self) { @stops.clear() }

pub fn Orders.take_back_stop(edit self) { _ = @stops.pop() }

// Lengthens or shortens the wait at the stop under the cursor, as far as its limits.
pub fn Orders.change_wait(edit self, scene: Scene, seconds: Int) {
  claim @cursor == old @cursor and @selected == old @selected and @stops.size == old @stops.size
  claim succeeds == @stops.any(stop => stop.cell == @cursor)
  claim every i, before in old @stops {
    if i == (old self).stop_at_cursor() {
      @stops[i].cell == before.cell and @stops[i].wait == min(max(before.wait + seconds, 0), 60)
    } else {
      @stops[i] == before
    }
  }

  index = @stop_at_cursor() else {
    fail if @selected_role(scene) is :lookout { Refusal.not_a_patrol } else { Refusal.not_a_stop }
  }

  @stops[index].wait = (@stops[index].wait + seconds).clamp(0, paths.longest_wait)
}

// Posts the selected lookout at the cursor, or adds a stop to the selected patrol's loop. Choosing
// a stop for the second time finishes the loop.
pub fn Orders.confirm(edit self, edit drill: Drill) {
  if drill.zoo.is_wall(@cursor) { fail Refusal.not_a_path }

  if @selected_role(drill.scene) is :lookout {
    drill.post_lookout(@selected, @cursor)
  } else if @stop_at_cursor() is not none {
    // allow(slow-guard): it checks a few stops, once for each order
    drill.send_patrol(@selected, replace(edit @stops, []))
  } else {
    @stops.push(Stop { cell: @cursor })
  }
}

// Undoes the latest order that the selected person was given.
pub fn Orders.undo_order(edit self, edit drill: Drill) {
  claim if (old drill.undos)[@selected] is :back_to(earlier) {
    succeeds
      and staff.has_resumed(drill.scene.team[@selected], earlier)
      and drill.undos[@selected] is :already_undone
  } else {
    fails and drill == old drill
  }

  // It leaves everybody else alone, and the clock, the gates, the cursor and any half-drawn loop.
  claim drill.scene.team.without(@selected) == (old drill.scene.team).without(@selected)
  claim drill.undos.without(@selected) == (old drill.undos).without(@selected)
  claim drill.scene.second == old drill.scene.second
  claim drill.padlocked == old drill.padlocked and drill.scene.closed == old drill.scene.closed
  claim @cursor == old @cursor and @selected == old @selected and @stops == old @stops

  match drill.undos[@selected] {
    :no_order_yet => fail Refusal.no_order_yet
    :already_undone => fail Refusal.already_undone
    :back_to(_) => drill.undo_order(@selected)
  }
}

// Whether Enter would send the selected patrol off.
pub spec fn Orders.is_ready_to_send(self, drill: Drill) -> Bool {
  @selected < drill.scene.team.size
    and drill.scene.team[@selected].role is :patrol
    and drill.zoo.ground[@cursor] is :path | :gateway
    and @stops.any(stop => stop.cell == @cursor)
}

// Returns the scene as it would be if any half-drawn loop were sent off now.
pub fn Orders.if_sent_off(self, zoo: Zoo, take scene: Scene) -> Scene {
  if not @stops.is_empty() { scene.team[@selected].patrol(zoo, @stops) }
  scene
}

// Returns the loop that's being drawn, as it would be with a stop at the cursor.
pub fn Orders.draft_lap(self, zoo: Zoo) -> List<Cell> {
  var stops = copy @stops
  if not stops.is_empty() and not zoo.is_wall(@cursor) and @stop_at_cursor() is none {
    stops.push(Stop { cell: @cursor })
  }

  paths.lap(zoo, stops)
}

// Closes or opens the gate at the cursor. If there's none, the cursor jumps to the nearest.
pub fn Orders.use_gate(edit self, edit drill: Drill) {
  if drill.zoo.ground[@cursor] is not :gateway {
    @cursor = nearest_gate(drill, @cursor) else panic("every zoo has a gate")
  } else if not drill.toggle_gate(@cursor) {
    fail Refusal.no_padlock
  }
}

fn nearest_gate(drill: Drill, from: Cell) -> Cell? {
  var gates = List<Cell>()
  for cell in 0..cell_count {
    if drill.zoo.ground[cell] is :gateway { gates.push(cell) }
  }

  gates.min_by(gate => grid.distance_squared(from, gate))
}
