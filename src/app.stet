// Which screen the player is on, and how one leads to the next.
import ./levels
import ./look_ahead { LookAhead }
import ./replay { Replay }
import ./search { Search }

pub type Screen =
  | choosing_zoo
  | searching(Search)
  | looking_ahead(Search, LookAhead)  // The search is only kept to go back to.
  | replaying(Replay)
  | asking_to_quit(behind: Screen)

pub type App {
  pub screen: Screen = :choosing_zoo,
  // A position in `levels.all`.
  pub level: Size = 0,
  // It changes for each drill, so that she hides somewhere new.
  seed: Int,
}

pub fn App.new(seed: Int) -> App { App { seed } }

pub fn App.start_drill(edit self) {
  @screen = :searching(Search.new(levels.all[@level], @seed))
  @seed = @seed +% 1
}

pub fn App.open_look_ahead(edit self) {
  // It pauses the clock and clears any refusal, and changes nothing else in the search.
  claim if old @screen is :searching(before) {
    @screen is :looking_ahead(kept, look)
      and look == LookAhead.of(before.drill, before.orders)
      and kept.is_paused
      and kept.drill == before.drill
      and kept.orders == before.orders
      and kept.refusal is none
      and kept.is_fast == before.is_fast
  }

  if edit @screen is :searching(search) {
    search.handle_key(:pause)
    @screen = :looking_ahead(search, LookAhead.of(search.drill, search.orders))
  }
}

pub fn App.close_look_ahead(edit self) {
  claim if old @screen is :looking_ahead(kept, _) { @screen == :searching(kept) }

  if @screen is :looking_ahead(search, _) { @screen = :searching(search) }
}

// The screen behind the question is paused, and stays so afterward.
pub fn App.ask_to_quit(edit self) {
  if edit @screen is :searching(search) { search.handle_key(:pause) }
  if edit @screen is :looking_ahead(_, look) { look.pause() }
  @screen = :asking_to_quit(@screen)
}

pub fn App.stay(edit self) {
  if @screen is :asking_to_quit(behind) { @screen = behind }
}

pub fn App.replay_if_over(edit self) {
  claim if old @screen is :searching(current) {
    if Replay.of(current.drill) is some(ready) {
      @screen == :replaying(ready)
    } else {
      @screen == old @screen
    }
  }

  if @screen is :searching(current) and Replay.of(current.drill) is some(ready) {
    @screen = :replaying(ready)
  }
}
