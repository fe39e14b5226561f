// A drill as it's played, with the player's orders and the pace of the clock.
import ./drill { Drill, same_but_for_keeper }
import ./levels { Level }
import ./orders { Orders, Refusal }

pub type Search {
  pub readonly drill: Drill,
  pub readonly orders: Orders,
  // Why the last key that had a job was refused, if it was.
  pub readonly refusal: Refusal? = none,
  pub readonly is_paused: Bool = true,
  pub readonly is_fast: Bool = false,
}

// The jobs that a key can have in the drill.
pub type Action =
  | move_cursor(across: Int, down: Int)
  | run_cursor(across: Int, down: Int)
  | select(member: Size)
  | confirm
  | take_back_stop
  | drop_loop
  | change_wait(seconds: Int)
  | undo_order
  | use_gate
  | pause
  | toggle_pause
  | toggle_speed
  | step  // Runs one second, and leaves the clock stopped.
  | call_off

pub fn Search.new(level: Level, seed: Int) -> Search {
  drill = Drill.new(level, seed)
  Search { drill, orders: Orders.new(drill) }
}

// Every key that has a job in the drill comes through here, so each takes away the last refusal.
pub fn Search.handle_key(edit self, action: Action) {
  claim if action is :select(member) { (@refusal is none) == (@orders.selected == member) }
  claim if action is :change_wait(_) {
    (@refusal is none) == @orders.stops.any(stop => stop.cell == @orders.cursor)
  }

  claim if action is :undo_order {
    (@refusal is none) == ((old @drill.undos)[@orders.selected] is :back_to(_))
  }

  @refusal = none
  @carry_out(action) catch refusal { @refusal = refusal }
}

fn Search.carry_out(edit self, action: Action) {
  match action {
    :move_cursor(across, down) => @orders.move_cursor(across, down)
    :run_cursor(across, down) => @orders.run_cursor(@drill.zoo, across, down)
    :select(member) => @orders.select(member)
    :confirm => @orders.confirm(edit @drill)
    :take_back_stop => @orders.take_back_stop()
    :drop_loop => @orders.drop_loop()
    :change_wait(seconds) => @orders.change_wait(@drill.scene, seconds)
    :undo_order => @orders.undo_order(edit @drill)
    :use_gate => @orders.use_gate(edit @drill)
    :pause => @is_paused = true
    :toggle_pause => @is_paused = not @is_paused
    :toggle_speed => @is_fast = not @is_fast
    :step => {
      @is_paused = true
      @advance()
    }
    :call_off => @drill.call_off()
  }
}

// How long one second of the drill takes.
pub fn Search.beat(self) -> Duration {
  if @is_fast { 100ms } else { 400ms }
}

// This is for the running clock, which leaves a refusal showing.
pub fn Search.advance(edit self) { @drill.advance() }

// Whether two searches have gone the same way so far, apart from where she is and what she knows.
pub spec fn Search.same_but_for_keeper(self, other: Search) -> Bool {
  same_but_for_keeper(@drill, other.drill)
    and @orders == other.orders
    and @refusal == other.refusal
    and @is_paused == other.is_paused
    and @is_fast == other.is_fast
}

// Nothing calls this. It's here for its claim: a key has the same effect, and the same refusal,
// wherever she is, unless it runs the second in which she's found.
pub fn key_hides_her(edit a: Search, edit b: Search, action: Action) -> ProofOnly<Bool> {
  proved require a.same_but_for_keeper(b)
  claim result by { cases action }

  a.handle_key(action)
  b.handle_key(action)
  spec is_found = a.drill.outcome == :found or b.drill.outcome == :found
  proof_only(a.same_but_for_keeper(b) or (action is :step and is_found))
}
