// Which screen the player is on, and how one leads to the next.
import ./levels
import ./replay { Replay }
import ./search { Search }

pub type Screen = searching(Search) | replaying(Replay)

pub type App {
  pub screen: Screen,
  // It changes for each drill, so that she hides somewhere new.
  seed: Int,
}

pub fn App.new(seed: Int) -> App {
  App { screen: :searching(Search.new(levels.petting_corner, seed)), seed }
}

pub fn App.start_drill(edit self) {
  @seed = @seed +% 1
  @screen = :searching(Search.new(levels.petting_corner, @seed))
}

pub fn App.replay_if_over(edit self) {
  if @screen is :searching(current) and Replay.of(current.drill) is some(ready) {
    @screen = :replaying(ready)
  }
}
