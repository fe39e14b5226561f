// Where the player is in a run of seconds that they can play and seek. The look ahead and the
// replay each have one.

pub type Playback {
  // The second that's showing and the last that there is, both counted from the start of the run.
  pub readonly at: Size,
  pub readonly last: Size,
  pub readonly is_playing: Bool = false,
}
  claim @at <= @last and not (@is_playing and @at == @last)
  claim every method { @last == old @last }

pub type Control =
  | seek(Int)    // Stops at this second, or at the nearer end if it's outside the run.
  | next_mark    // After the last mark, this goes back to the first.
  | toggle_play  // At the end, playing starts again from the beginning.
  | advance      // Plays one second.

pub fn Playback.new(at: Size, last: Size) -> Playback {
  proved require at <= last

  Playback { at, last }
}

// `marks` are the seconds that are worth going to, in order.
pub fn Playback.apply(edit self, control: Control, marks: [Size]) {
  require control is not :advance or @at < @last

  match control {
    :seek(second) => @seek(second)
    :next_mark => {
      next = marks.first_where(mark => mark > @at) else marks.first()
      if next is some(second) { @seek(second) }
    }
    :toggle_play => {
      if @at == @last { @at = 0 }
      @is_playing = not @is_playing and @at < @last
    }
    :advance => {
      @at += 1
      if @at == @last { @is_playing = false }
    }
  }
}

pub fn Playback.seek(edit self, second: Int) {
  @at = second.clamp(0, @last)
  @is_playing = false
}

pub fn Playback.pause(edit self) { @is_playing = false }
