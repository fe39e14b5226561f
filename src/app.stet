// The state of the interface, and what the player can do to it.
import ./drill { Drill }
import ./levels
import ./orders { Orders }

pub type App {
  pub drill: Drill,
  pub orders: Orders,
  pub readonly is_paused: Bool = true,
  pub readonly is_fast: Bool = false,
}

pub fn App.new(seed: Int) -> App {
  drill = Drill.new(levels.petting_corner, seed)
  App { drill, orders: Orders.new(drill) }
}

pub fn App.toggle_pause(edit self) { @is_paused = not @is_paused }
pub fn App.toggle_speed(edit self) { @is_fast = not @is_fast }

// How long one second of the drill takes.
pub fn App.beat(self) -> Duration {
  if @is_fast { 100ms } else { 400ms }
}

pub fn App.advance(edit self) { @drill.advance() }

// Runs one second, and leaves the clock stopped.
pub fn App.step(edit self) {
  @is_paused = true
  @advance()
}
