// Watching the film of a drill that's over.
import ./drill { Drill, Outcome }
import ./film { Film, Slip }
import ./zoo { Zoo }

// A slip can't be the moment if she's found within this long, since the sweep was closing on her.
const trap_seconds = 10

pub type Replay {
  pub readonly title: Text,
  pub readonly zoo: Zoo,
  pub readonly outcome: Outcome,
  pub readonly film: Film,
  pub readonly slips: List<Slip>,
  // This is "the moment". There may be slips and yet no moment.
  pub readonly worst_slip: Slip?,
  pub readonly second: Size,
  pub readonly is_playing: Bool = false,
}
  claim @second < @film.size and not (@is_playing and @second == @film.size - 1)
  claim film.is_lawful(@film, @zoo)
  // It has slips to show exactly when she got through, and they're real.
  claim @slips.is_empty() == not film.got_through(@film)
  claim every slip in @slips { film.is_real(slip, @film) }
  // The moment is the worst of those that can be, and there's none only if none can be.
  claim if @worst_slip is some(worst) {
    film.is_worst(worst, @slips.filter(slip => can_be_moment(slip, @film, @outcome)), @film)
  } else {
    not @slips.any(slip => can_be_moment(slip, @film, @outcome))
  }
  // However it's chosen, the moment is a slip that she really made.
  claim if @worst_slip is some(worst) { @slips.has(worst) and film.is_real(worst, @film) }
  // Watching it changes only the second that's showing, and whether it's playing.
  claim every method {
    self == Replay { ..old self, second: @second, is_playing: @is_playing }
  }

// The time is written out as README.md has it, so that a mistake in the code's is noticed.
spec fn can_be_moment(slip: Slip, shots: Film, outcome: Outcome) -> Bool {
  not (outcome is :found and shots.size - 1 <= slip.second + 10)
}

// Returns none until the drill is over. The replay opens at the end, with her whole path showing.
pub fn Replay.of(drill: Drill) -> Replay? {
  claim (result is none) == (drill.outcome is none)
  claim if result is some(replay) {
    replay.film == drill.released_film()
      and replay.slips == film.slips(replay.film)
      and replay.zoo == drill.zoo
      and replay.outcome == drill.outcome
  }

  outcome = try drill.outcome
  shots = try drill.released_film()
  slips = film.slips(shots)
  end = shots.size - 1
  lasting = slips.filter(slip => outcome is not :found or end - slip.second > trap_seconds)
  Replay {
    title: drill.level.name,
    zoo: drill.zoo,
    outcome,
    film: shots,
    slips,
    worst_slip: film.worst_slip(shots, lasting),
    second: end,
  }
}

pub fn Replay.last_second(self) -> Size { @film.size - 1 }

// Stops at this second, or at the nearer end if it's outside the film.
pub fn Replay.seek(edit self, second: Int) {
  @second = second.clamp(0, @last_second())
  @is_playing = false
}

// At the end, playing starts again from the beginning.
pub fn Replay.toggle_play(edit self) {
  if @second == @last_second() { @second = 0 }
  @is_playing = not @is_playing and @second < @last_second()
}

// Playing stops by itself at the worst slip, so that the player can't miss it.
pub fn Replay.advance(edit self) {
  require @second < @last_second()

  claim @second == old @second + 1
  claim if @worst_slip is some(worst) and @second == worst.second { not @is_playing }

  next = @second + 1
  if next == @last_second() or next == @worst_slip?.second { @is_playing = false }
  @second = next
}

pub fn Replay.seek_worst_slip(edit self) {
  claim if @worst_slip is some(worst) { @second == worst.second }

  if @worst_slip is some(slip) { @seek(slip.second) }
}

// After the last slip, this goes back to the first.
pub fn Replay.seek_next_slip(edit self) {
  next = @slips.first_where(slip => slip.second > @second) else @slips.first()
  if next is some(slip) { @seek(slip.second) }
}

pub fn Replay.current_slip(self) -> Slip? { @slips.first_where(slip => slip.second == @second) }
