// Watching the film of a drill that's over.
import ./drill { Drill, Outcome }
import ./film { Film, Slip }
import ./playback { Control, Playback }
import ./zoo { Zoo }

// A slip can't be the moment if she's found within this long, since the sweep was closing on her.
const trap_seconds = 10

pub type Replay {
  pub readonly title: Text,
  pub readonly zoo: Zoo,
  pub readonly outcome: Outcome,
  pub readonly film: Film,
  pub readonly slips: List<Slip>,
  // The slip at which the sweep let her through. There may be slips and yet no moment.
  pub readonly moment: Slip?,
  // Its seconds are the drill's, so they're positions in `film`.
  pub readonly playback: Playback,
}
  claim @playback.last == @film.size - 1
  claim film.is_lawful(@film, @zoo)
  // It has slips to show exactly when she got through, and they're real.
  claim @slips.is_empty() == not film.got_through(@film)
  claim every slip in @slips { film.is_real(slip, @film) }
  // The moment is the worst of those that can be, and there's none only if none can be.
  claim if @moment is some(moment) {
    film.is_worst(moment, @slips.filter(slip => can_be_moment(slip, @film, @outcome)), @film)
  } else {
    not @slips.any(slip => can_be_moment(slip, @film, @outcome))
  }
  // However it's chosen, the moment is a slip that she really made.
  claim if @moment is some(moment) { @slips.has(moment) and film.is_real(moment, @film) }
  // Watching it changes only the second that's showing, and whether it's playing.
  claim every method { self == Replay { ..old self, playback: @playback } }

// The time is written out as README.md has it, so that a mistake in the code's is noticed.
spec fn can_be_moment(slip: Slip, shots: Film, outcome: Outcome) -> Bool {
  not (outcome is :found and shots.size - 1 <= slip.second + 10)
}

// Returns none until the drill is over. The replay opens at the end, with her whole path showing.
pub fn Replay.of(drill: Drill) -> Replay? {
  claim (result is none) == (drill.outcome is none)
  claim if result is some(replay) {
    replay.film == drill.released_film()
      and replay.slips == film.slips(replay.film)
      and replay.zoo == drill.zoo
      and replay.outcome == drill.outcome
  }

  outcome = try drill.outcome
  shots = try drill.released_film()
  slips = film.slips(shots)
  end = shots.size - 1
  lasting = slips.filter(slip => outcome is not :found or end - slip.second > trap_seconds)
  Replay {
    title: drill.level.name,
    zoo: drill.zoo,
    outcome,
    film: shots,
    slips,
    moment: film.worst_slip(shots, lasting),
    playback: Playback.new(at: end, last: end),
  }
}

// Its marks are the slips. Playing stops by itself at the moment, so that the player can't miss it.
pub fn Replay.control(edit self, control: Control) {
  claim if control is :advance { @playback.at == old @playback.at + 1 }
  claim if control is :advance and @moment is some(moment) and @playback.at == moment.second {
    not @playback.is_playing
  }

  @playback.apply(control, marks: @slips.map(slip => slip.second))
  if control is :advance and @playback.at == @moment?.second { @playback.pause() }
}

pub fn Replay.seek_moment(edit self) {
  claim if @moment is some(moment) { @playback.at == moment.second }

  if @moment is some(slip) { @playback.seek(slip.second) }
}

pub fn Replay.current_slip(self) -> Slip? {
  @slips.first_where(slip => slip.second == @playback.at)
}
