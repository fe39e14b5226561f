// The screen and the keys of the replay.
import extra/term_ui as ui
import extra/tui { Color, Frame, Style }
import ./board { Mark, alert_style }
import ./film { Slip }
import ./grid { Cell }
import ./page
import ./replay { Replay }
import ./timeline

const fresh_trail_seconds = 12

const zebra_color: Color = :numbered(201)
const zebra_style = Style { color: :numbered(231), background: zebra_color }
const fresh_trail = Mark { glyph: '●', color: zebra_color }
const old_trail = Mark { glyph: '•', color: :numbered(176) }

const legend = [
  ("Z ", zebra_style, "the keeper"),
  ("•●", Style { color: zebra_color }, "her path so far"),
  ("! ", alert_style, "she got through"),
  board.striped_row,
  board.watched_row,
]

pub fn handle_keys(edit replay: Replay) {
  if timeline.requested(replay.playback) is some(control) { replay.control(control) }
  if ui.is_pressed(:char('m')) { replay.seek_moment() }
}

pub fn draw(edit frame: Frame, replay: Replay) {
  shot = replay.film[replay.playback.at]
  clock = "Replay {page.clock(replay.playback.at)} of {page.clock(replay.playback.last)}"
  page.draw_title(edit frame, replay.title, clock)

  tiles = board.tiles(replay.zoo, shot.scene, shot.scene.closed, path_marks(replay))
  board.draw(edit frame, page.board_top, tiles)
  page.draw_count(edit frame, shot.scene)
  for index, member in shot.scene.team {
    note = if shot.has_seen[index] { "spotted by her" } else { "not spotted yet" }
    page.draw_member(edit frame, index, member.role, note, page.plain)
  }

  page.draw_legend(edit frame, legend)
  draw_timeline(edit frame, replay)
  page.draw_message(edit frame, [verdict(replay), commentary(replay)])
  page.draw_keys(edit frame, 0, timeline.keys[..] + [("m", "the moment"), ("n", "next slip")])
  page.draw_keys(edit frame, 1, [("r", "drill again"), ("z", "choose a zoo"), ("q", "quit")])
}

// Every slip has a mark, and only the moment's stands out.
fn draw_timeline(edit frame: Frame, replay: Replay) {
  var marks = replay.slips.map(slip => (slip.second, page.dim))
  if replay.moment is some(moment) { marks.push((moment.second, alert_style)) }
  timeline.draw_playback(
    edit frame,
    replay.playback,
    marks,
    i => replay.film[i].scene.striped_count(),
  )
}

fn path_marks(replay: Replay) -> Map<Cell, Mark> {
  var marks = Map<Cell, Mark>()
  for second in 0..replay.playback.at {
    cell = replay.film[second].keeper_at
    if replay.zoo.ground[cell] is :gateway { continue }  // It would hide whether the gate is open.

    is_fresh = replay.playback.at - second <= fresh_trail_seconds
    marks[cell] = if is_fresh { fresh_trail } else { old_trail }
  }

  for slip in replay.slips {
    if slip.second < replay.playback.at {
      marks[replay.film[slip.second].keeper_at] = board.styled_mark('!', alert_style)
    }
  }

  now = replay.film[replay.playback.at]
  board.mark_team(edit marks, now.scene)
  marks[now.keeper_at] = board.styled_mark('Z', zebra_style)
  marks
}

fn verdict(replay: Replay) -> Text {
  time = page.clock(replay.playback.last)
  count = replay.film[replay.playback.last].scene.striped_count()
  left = "{count.with_noun("cell", "cells")} still striped"
  match replay.outcome {
    :found if count == 0 => "A CLEAN SWEEP! You found her at {time}, with nowhere left to hide."
    :found => "FOUND HER at {time}, with {left}."
    :out_of_time => "SHE GOT AWAY. Time ran out with {left}."
    :called_off => "SHE GOT AWAY. You called it off at {time}, with {left}."
  }
}

const no_slips = "She never got through your sweep: she kept to ground that you hadn't searched."

fn commentary(replay: Replay) -> Text {
  claim (result == no_slips) == not film.got_through(replay.film)

  if replay.current_slip() is some(slip) { return describe(slip, replay) }
  if replay.moment is some(moment) {
    return "Your sweep let her through at {page.clock(moment.second)}. Press m to see that moment."
  }

  last = replay.slips.last() else return no_slips
  "She slipped onto searched ground at {page.clock(last.second)}, but you found her soon after."
}

fn describe(slip: Slip, replay: Replay) -> Text {
  lead = if slip == replay.moment { "THE MOMENT:" } else { "A slip:" }
  time = page.clock(slip.held_at)
  match film.cause(slip, replay.film, replay.zoo) {
    :gate_opened => "{lead} she walks through a gate that you had closed until {time}."
    :looked_away(index) => {
      role = replay.film[slip.held_at].scene.team[index].role
      "{lead} she steps onto ground that {role.name} {index + 1} last watched at {time}."
    }
  }
}
