// Watching the film of a drill that's over.
import ./drill { Drill, Outcome }
import ./film { Film, Slip }
import ./zoo { Zoo }

pub type Replay {
  pub readonly title: Text,
  pub readonly zoo: Zoo,
  pub readonly outcome: Outcome,
  pub readonly film: Film,
  pub readonly slips: List<Slip>,
  pub readonly worst_slip: Slip?,
  pub readonly second: Size,
  pub readonly is_playing: Bool = false,
}

// Returns none until the drill is over. The replay opens at the end, with her whole path showing.
pub fn Replay.of(drill: Drill) -> Replay? {
  claim (result is none) == (drill.outcome is none)

  outcome = try drill.outcome
  shots = try drill.released_film()
  slips = film.slips(shots)
  Replay {
    title: drill.level.name,
    zoo: drill.zoo,
    outcome,
    film: shots,
    slips,
    worst_slip: film.worst_slip(shots, slips),
    second: shots.size - 1,
  }
}

pub fn Replay.last_second(self) -> Size { @film.size - 1 }

// Stops at this second, or at the nearer end if it's outside the film.
pub fn Replay.seek(edit self, second: Int) {
  @second = second.clamp(0, @last_second())
  @is_playing = false
}

// At the end, playing starts again from the beginning.
pub fn Replay.toggle_play(edit self) {
  if @second == @last_second() { @second = 0 }
  @is_playing = not @is_playing and @second < @last_second()
}

// Playing stops by itself at the worst slip, so that the player can't miss it.
pub fn Replay.advance(edit self) {
  require @second < @last_second()

  @second += 1
  if @second == @last_second() or @second == @worst_slip?.second { @is_playing = false }
}

pub fn Replay.seek_worst_slip(edit self) {
  if @worst_slip is some(slip) { @seek(slip.second) }
}

// After the last slip, this goes back to the first.
pub fn Replay.seek_next_slip(edit self) {
  next = @slips.first_where(slip => slip.second > @second) else @slips.first()
  if next is some(slip) { @seek(slip.second) }
}

pub fn Replay.current_slip(self) -> Slip? { @slips.first_where(slip => slip.second == @second) }
