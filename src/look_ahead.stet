// What will happen if the player gives no further order and she stays hidden. It's worked out from
// scenes alone, so the keeper isn't in it.
import ./drill { Drill }
import ./grid { Cell, cell_count }
import ./orders { Orders }
import ./scene { Scene }
import ./zoo { Zoo }

const longest_look = 120

// A scene for each second from the present. They're frozen because the program's state is copied at
// each key.
pub type Scenes = List<Frozen<Scene>>

pub type LookAhead {
  pub readonly title: Text,
  pub readonly zoo: Zoo,
  pub readonly scenes: Scenes,
  // How many seconds ahead each run of leaks starts.
  pub readonly leaks: List<Size>,
  // How many seconds ahead the page is, which is a position in `scenes`.
  pub readonly showing: Size = 0,
  pub readonly is_playing: Bool = false,
  // Whether the player has just asked for the next leak, when there are none.
  pub readonly has_sought_in_vain: Bool = false,
}
  claim @showing < @scenes.size and not (@is_playing and @showing == @scenes.size - 1)
  claim @leaks == range_list(0, @scenes.size).filter(ahead => starts_leak(@scenes, ahead))
  // Watching it changes nothing about what will happen.
  claim every method { @zoo == old @zoo and @scenes == old @scenes }

spec fn stripes_in(scene: Scene) -> Int { scene.striped.count_of(true) }

// Whether the cell is striped this many seconds after the present, and wasn't the second before.
pub spec fn is_newly_striped(scenes: Scenes, ahead: Int, cell: Cell) -> Bool {
  0 < ahead < scenes.size and scenes[ahead].striped[cell] and not scenes[ahead - 1].striped[cell]
}

spec fn is_leak(scenes: Scenes, ahead: Int) -> Bool {
  any cell in 0..cell_count { is_newly_striped(scenes, ahead, cell) }
}

spec fn starts_leak(scenes: Scenes, ahead: Int) -> Bool {
  is_leak(scenes, ahead) and not is_leak(scenes, ahead - 1)
}

pub fn LookAhead.of(drill: Drill, orders: Orders) -> LookAhead {
  claim result.zoo == drill.zoo and result.scenes[0] == orders.if_sent_off(drill.zoo, drill.scene)
  claim every i in 1..result.scenes.size {
    result.scenes[i] == result.scenes[i - 1].next(drill.zoo, drill.padlocked)
  }

  claim every i, scene in result.scenes { scene.second == drill.scene.second + i }

  // It ends at the first second that's 120 from now, is the end of the clock or has no stripes.
  claim every i, scene in result.scenes {
    (i == result.scenes.size - 1)
      == (i >= 120 or scene.second >= drill.level.seconds or stripes_in(scene) == 0)
  }

  var scene = orders.if_sent_off(drill.zoo, drill.scene)
  var scenes: Scenes = [Frozen.of(scene)]
  end = min(scene.second + longest_look, drill.level.seconds)
  while scene.second < end and scene.striped_count() > 0 {
    scene = scene.next(drill.zoo, drill.padlocked)
    scenes.push(Frozen.of(scene))
  }

  LookAhead { title: drill.level.name, zoo: drill.zoo, scenes, leaks: leaks(scenes) }
}

pub fn newly_striped(scenes: Scenes, ahead: Size) -> List<Cell> {
  require ahead < scenes.size

  claim every cell in 0..cell_count { result.has(cell) == is_newly_striped(scenes, ahead, cell) }

  if ahead == 0 { return [] }
  scenes[ahead].striped_cells().filter(cell => not scenes[ahead - 1].striped[cell])
}

fn leaks(scenes: Scenes) -> List<Size> {
  claim result == range_list(0, scenes.size).filter(ahead => starts_leak(scenes, ahead))

  // However leaks are grouped, a plan that's said to have none never loses ground.
  claim result.is_empty() == not any ahead in 0..scenes.size { is_leak(scenes, ahead) }

  var starts = List<Size>(), was_leaking = false
  for ahead in 0..scenes.size {
    invariant was_leaking == is_leak(scenes, ahead - 1)
    invariant starts == range_list(0, ahead).filter(past => starts_leak(scenes, past))
    invariant starts.is_empty() == not any past in 0..ahead { is_leak(scenes, past) }

    is_leaking = not newly_striped(scenes, ahead).is_empty()
    if is_leaking and not was_leaking { starts.push(ahead) }
    was_leaking = is_leaking
  }

  starts
}

// How many seconds it looks ahead.
pub fn LookAhead.length(self) -> Size { @scenes.size - 1 }

// Returns how far ahead the earliest second with the fewest stripes is.
pub fn LookAhead.cleanest(self) -> Size {
  claim result < @scenes.size
  claim every i, scene in @scenes {
    (fewest, count) = (stripes_in(@scenes[result]), stripes_in(scene))
    fewest < count or (fewest == count and result <= i)
  }

  @scenes.find_min_by(scene => scene.striped_count()) else panic("it has the present")
}

// Stops this many seconds ahead, or at the nearer end.
pub fn LookAhead.seek(edit self, ahead: Int) {
  @showing = ahead.clamp(0, @length())
  @is_playing = false
  @has_sought_in_vain = false
}

// After the last leak, this goes back to the first.
pub fn LookAhead.seek_next_leak(edit self) {
  next = @leaks.first_where(ahead => ahead > @showing) else @leaks.first()
  if next is some(ahead) { @seek(ahead) } else { @has_sought_in_vain = true }
}

// At the end, playing starts again from the present.
pub fn LookAhead.toggle_play(edit self) {
  @has_sought_in_vain = false
  if @showing == @length() { @showing = 0 }
  @is_playing = not @is_playing and @showing < @length()
}

pub fn LookAhead.advance(edit self) {
  require @showing < @length()

  next = @showing + 1
  if next == @length() { @is_playing = false }
  @showing = next
}
