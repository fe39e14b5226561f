// Which screen the player is on, and how one leads to the next.
import ./levels
import ./replay { Replay }
import ./search { Search }

pub type Screen = choosing_zoo | searching(Search) | replaying(Replay)

pub type App {
  pub screen: Screen = :choosing_zoo,
  // A position in `levels.all`.
  pub level: Size = 0,
  // It changes for each drill, so that she hides somewhere new.
  seed: Int,
}

pub fn App.new(seed: Int) -> App { App { seed } }

pub fn App.start_drill(edit self) {
  @screen = :searching(Search.new(levels.all[@level], @seed))
  @seed = @seed +% 1
}

pub fn App.replay_if_over(edit self) {
  claim if old @screen is :searching(current) {
    if Replay.of(current.drill) is some(ready) {
      @screen == :replaying(ready)
    } else {
      @screen == old @screen
    }
  }

  if @screen is :searching(current) and Replay.of(current.drill) is some(ready) {
    @screen = :replaying(ready)
  }
}
