// What will happen if the player sends off any half-drawn loop, gives no other order, and she stays
// hidden. It's worked out from scenes alone, so the keeper isn't in it.
import ./drill { Drill, same_but_for_keeper }
import ./grid { Cell, cell_count }
import ./orders { Orders }
import ./playback { Control, Playback }
import ./scene { Scene }
import ./zoo { Zoo }

const longest_look = 120

// A scene for each second from the present. They're frozen because the program's state is copied at
// each key.
pub type Scenes = List<Frozen<Scene>>

pub type LookAhead {
  pub readonly title: Text,
  pub readonly zoo: Zoo,
  pub readonly scenes: Scenes,
  // The patrol whose half-drawn loop the scenes count as sent off, as a position in the team.
  pub readonly unsent_patrol: Size?,
  // How many seconds ahead each run of leaks starts.
  pub readonly leaks: List<Size>,
  // Its seconds count from the present, so they're positions in `scenes`.
  pub readonly playback: Playback,
  // Whether the player has just asked for the next leak, when there are none.
  pub readonly has_sought_in_vain: Bool = false,
}
  claim @playback.last == @scenes.size - 1
  claim @leaks == range_list(0, @scenes.size).filter(ahead => starts_leak(@scenes, ahead))
  // Watching it changes nothing about what will happen.
  claim every method {
    @zoo == old @zoo and @scenes == old @scenes and @unsent_patrol == old @unsent_patrol
  }

spec fn stripes_in(scene: Scene) -> Int { scene.striped.count_of(true) }

// Whether the cell is striped this many seconds after the present, and wasn't the second before.
pub spec fn is_newly_striped(scenes: Scenes, ahead: Int, cell: Cell) -> Bool {
  0 < ahead < scenes.size and scenes[ahead].striped[cell] and not scenes[ahead - 1].striped[cell]
}

spec fn is_leak(scenes: Scenes, ahead: Int) -> Bool {
  any cell in 0..cell_count { is_newly_striped(scenes, ahead, cell) }
}

spec fn starts_leak(scenes: Scenes, ahead: Int) -> Bool {
  is_leak(scenes, ahead) and not is_leak(scenes, ahead - 1)
}

pub fn LookAhead.of(drill: Drill, orders: Orders) -> LookAhead {
  claim result.zoo == drill.zoo and result.scenes[0] == orders.if_sent_off(drill.zoo, drill.scene)
  claim every i in 1..result.scenes.size {
    result.scenes[i] == result.scenes[i - 1].next(drill.zoo, drill.padlocked)
  }

  claim every i, scene in result.scenes { scene.second == drill.scene.second + i }

  // Unless it names a patrol, it counts no order that hasn't been given.
  claim if result.unsent_patrol is some(patrol) {
    patrol == orders.selected and not orders.stops.is_empty()
  } else {
    result.scenes[0] == drill.scene and orders.stops.is_empty()
  }

  // It ends at the first second that's 120 from now, is the end of the clock or has no stripes.
  claim every i, scene in result.scenes {
    (i == result.scenes.size - 1)
      == (i >= 120 or scene.second >= drill.level.seconds or stripes_in(scene) == 0)
  }

  var scene = orders.if_sent_off(drill.zoo, drill.scene)
  var scenes: Scenes = [Frozen.of(scene)]
  end = min(scene.second + longest_look, drill.level.seconds)
  while scene.second < end and scene.striped_count() > 0 {
    invariant scenes.size > 0 and scenes[scenes.size - 1] == scene

    scene = scene.next(drill.zoo, drill.padlocked)
    scenes.push(Frozen.of(scene))
  }

  unsent_patrol: Size? = if orders.stops.is_empty() { none } else { orders.selected }
  LookAhead {
    title: drill.level.name,
    zoo: drill.zoo,
    scenes,
    unsent_patrol,
    leaks: leaks(scenes),
    playback: Playback.new(at: 0, last: scenes.size - 1),
  }
}

pub fn newly_striped(scenes: Scenes, ahead: Size) -> List<Cell> {
  require ahead < scenes.size

  claim every cell in 0..cell_count { result.has(cell) == is_newly_striped(scenes, ahead, cell) }

  if ahead == 0 { return [] }
  scenes[ahead].striped_cells().filter(cell => not scenes[ahead - 1].striped[cell])
}

fn leaks(scenes: Scenes) -> List<Size> {
  claim result == range_list(0, scenes.size).filter(ahead => starts_leak(scenes, ahead))

  // However leaks are grouped, a plan that's said to have none never loses ground.
  claim result.is_empty() == not any ahead in 0..scenes.size { is_leak(scenes, ahead) }

  var starts = List<Size>(), was_leaking = false
  for ahead in 0..scenes.size {
    invariant was_leaking == is_leak(scenes, ahead - 1)
    invariant starts == range_list(0, ahead).filter(past => starts_leak(scenes, past))
    invariant starts.is_empty() == not any past in 0..ahead { is_leak(scenes, past) }

    is_leaking = not newly_striped(scenes, ahead).is_empty()
    if is_leaking and not was_leaking { starts.push(ahead) }
    was_leaking = is_leaking
  }

  starts
}

// Returns how far ahead the earliest second with the fewest stripes is.
pub fn LookAhead.cleanest(self) -> Size {
  claim result < @scenes.size
  claim every i, scene in @scenes {
    (fewest, count) = (stripes_in(@scenes[result]), stripes_in(scene))
    fewest < count or (fewest == count and result <= i)
  }

  @scenes.find_min_by(scene => scene.striped_count()) else panic("it has the present")
}

// Its marks are the leaks, and playing doesn't stop at them.
pub fn LookAhead.control(edit self, control: Control) {
  @playback.apply(control, marks: @leaks)
  match control {
    :next_mark => @has_sought_in_vain = @leaks.is_empty()
    :seek(_) | :toggle_play => @has_sought_in_vain = false
    :advance => {}
  }
}

pub fn LookAhead.pause(edit self) { @playback.pause() }

// The page is drawn from a LookAhead alone, so it's the same wherever she is.
pub proof fn look_hides_her(a: Drill, b: Drill, orders: Orders) {
  require same_but_for_keeper(a, b)

  claim if LookAhead.of(a, orders) returns for_a and LookAhead.of(b, orders) returns for_b {
    for_a == for_b
  }
}

// Nothing calls this. It's here for its claim: if the player looks ahead, sends off any patrol that
// it names from one of its stops and runs the drill, each second is as it was shown until she's
// found.
pub fn drill_follows_look(
  edit drill: Drill,
  looking: Orders,
  take sending: Orders,
  seconds: Size,
) -> ProofOnly<Bool> {
  proved require drill.outcome is none
  proved require sending.stops == looking.stops and sending.selected == looking.selected
  proved require sending.stops.is_empty() or sending.is_ready_to_send(drill)
  claim result

  look = LookAhead.of(drill, looking)
  if look.unsent_patrol == sending.selected {
    sending.confirm(edit drill) catch _ { return proof_only(false) }
  }

  last = min(seconds, look.playback.last)
  for ahead in 0..last {
    invariant drill.scene == look.scenes[ahead]
    invariant drill.outcome is none | some(:found) or ahead == look.playback.last

    if drill.outcome == :found { return proof_only(true) }
    drill.advance()
  }

  proof_only(drill.scene == look.scenes[last])
}
