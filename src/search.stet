// A drill as it's played, with the player's orders and the pace of the clock.
import ./drill { Drill }
import ./levels { Level }
import ./orders { Orders }

pub type Search {
  pub drill: Drill,
  pub orders: Orders,
  pub readonly is_paused: Bool = true,
  pub readonly is_fast: Bool = false,
}

pub fn Search.new(level: Level, seed: Int) -> Search {
  drill = Drill.new(level, seed)
  Search { drill, orders: Orders.new(drill) }
}

// Only a key changes the pace, so each of these three clears a refusal, as an order does.
pub fn Search.pause(edit self) {
  @orders.clear_refusal()
  @is_paused = true
}

pub fn Search.toggle_pause(edit self) {
  @orders.clear_refusal()
  @is_paused = not @is_paused
}

pub fn Search.toggle_speed(edit self) {
  @orders.clear_refusal()
  @is_fast = not @is_fast
}

// How long one second of the drill takes.
pub fn Search.beat(self) -> Duration {
  if @is_fast { 100ms } else { 400ms }
}

pub fn Search.advance(edit self) { @drill.advance() }

// Runs one second, and leaves the clock stopped.
pub fn Search.step(edit self) {
  @pause()
  @advance()
}
