// What will happen if the player gives no further order and she stays hidden. It's worked out from
// scenes alone, so the keeper isn't in it.
import ./drill { Drill }
import ./orders { Orders }
import ./scene { Scene }
import ./zoo { Zoo }

const longest_look = 120

// A scene for each second from the present. They're frozen because the program's state is copied at
// each key.
pub type Scenes = List<Frozen<Scene>>

pub type LookAhead {
  pub readonly title: Text,
  pub readonly zoo: Zoo,
  pub readonly scenes: Scenes,
  // How many seconds ahead the page is, which is a position in `scenes`.
  pub readonly showing: Size = 0,
  pub readonly is_playing: Bool = false,
}
  claim @showing < @scenes.size and not (@is_playing and @showing == @scenes.size - 1)
  // Watching it changes only the second that's showing, and whether it's playing.
  claim every method {
    self == LookAhead { ..old self, showing: @showing, is_playing: @is_playing }
  }

spec fn stripes_in(scene: Scene) -> Int { scene.striped.count_of(true) }

pub fn LookAhead.of(drill: Drill, orders: Orders) -> LookAhead {
  claim result.zoo == drill.zoo and result.scenes[0] == orders.if_sent_off(drill.zoo, drill.scene)
  claim every i in 1..result.scenes.size {
    result.scenes[i] == result.scenes[i - 1].next(drill.zoo, drill.padlocked)
  }

  claim every i, scene in result.scenes { scene.second == drill.scene.second + i }

  // It ends at the first second that's 120 from now, is the end of the clock or has no stripes.
  claim every i, scene in result.scenes {
    (i == result.scenes.size - 1)
      == (i >= 120 or scene.second >= drill.level.seconds or stripes_in(scene) == 0)
  }

  var scene = orders.if_sent_off(drill.zoo, drill.scene)
  var scenes: Scenes = [Frozen.of(scene)]
  end = min(scene.second + longest_look, drill.level.seconds)
  while scene.second < end and scene.striped_count() > 0 {
    scene = scene.next(drill.zoo, drill.padlocked)
    scenes.push(Frozen.of(scene))
  }

  LookAhead { title: drill.level.name, zoo: drill.zoo, scenes }
}

// How many seconds it looks ahead.
pub fn LookAhead.length(self) -> Size { @scenes.size - 1 }

// Returns how far ahead the earliest second with the fewest stripes is.
pub fn LookAhead.cleanest(self) -> Size {
  claim result < @scenes.size
  claim every i, scene in @scenes {
    (fewest, count) = (stripes_in(@scenes[result]), stripes_in(scene))
    fewest < count or (fewest == count and result <= i)
  }

  @scenes.find_min_by(scene => scene.striped_count()) else panic("it has the present")
}

// Stops this many seconds ahead, or at the nearer end.
pub fn LookAhead.seek(edit self, ahead: Int) {
  @showing = ahead.clamp(0, @length())
  @is_playing = false
}

// At the end, playing starts again from the present.
pub fn LookAhead.toggle_play(edit self) {
  if @showing == @length() { @showing = 0 }
  @is_playing = not @is_playing and @showing < @length()
}

pub fn LookAhead.advance(edit self) {
  require @showing < @length()

  next = @showing + 1
  if next == @length() { @is_playing = false }
  @showing = next
}
