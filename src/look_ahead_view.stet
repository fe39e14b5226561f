// The screen and the keys of the look ahead. It's never handed the drill.
import extra/tui { Frame, Style }
import ./board { Mark, alert_style }
import ./grid { Cell }
import ./look_ahead { LookAhead }
import ./page
import ./timeline

const legend = [
  ("! ", alert_style, "leaking now"),
  ("• ", Style { color: board.role_color(:patrol) }, "a patrol's route"),
] + board.ground_legend[..]

pub fn handle_keys(edit look: LookAhead) {
  if timeline.requested(look.playback) is some(control) { look.control(control) }
}

// Returns what the drill's clock will read this many seconds ahead.
fn clock(look: LookAhead, ahead: Size) -> Text { page.clock(look.scenes[ahead].second) }

pub fn draw(edit frame: Frame, look: LookAhead) {
  scene = look.scenes[look.playback.at]
  status = "Look ahead {clock(look, look.playback.at)} of {clock(look, look.playback.last)}"
  page.draw_title(edit frame, look.title, status)

  board.draw(edit frame, page.board_top, board.tiles(look.zoo, scene, scene.closed, marks(look)))
  page.draw_count(edit frame, scene)
  for index, member in scene.team {
    page.draw_member(edit frame, index, member.role, page.activity(member), page.plain)
  }

  page.draw_legend(edit frame, legend)
  leaks = look.leaks.map(ahead => (ahead, alert_style))
  timeline.draw_playback(edit frame, look.playback, leaks, i => look.scenes[i].striped_count())
  page.draw_message(edit frame, [verdict(look), commentary(look)])
  page.draw_keys(edit frame, 0, timeline.keys[..] + [("Home End", "ends"), ("n", "next leak")])
  page.draw_keys(edit frame, 1, [("p Esc", "back to the drill"), ("q", "quit")])
}

fn marks(look: LookAhead) -> Map<Cell, Mark> {
  scene = look.scenes[look.playback.at]
  var drawn = Map<Cell, Mark>()
  for member in scene.team {
    if member.role is :patrol {
      board.mark_route(edit drawn, look.zoo, member.ahead + member.lap, member.role)
    }
  }

  for cell in look_ahead.newly_striped(look.scenes, look.playback.at) {
    drawn[cell] = board.styled_mark('!', alert_style)
  }

  board.mark_team(edit drawn, scene)
  drawn
}

fn verdict(look: LookAhead) -> Text {
  cleanest = look.cleanest()
  (fewest, time) = (look.scenes[cleanest].striped_count(), clock(look, cleanest))
  caveat: Text = if look.unsent_patrol is some(index) {
    " (P{index + 1}'s loop isn't sent yet)"
  } else {
    ""
  }

  if fewest == 0 { return "Clean at {time}{caveat}" }
  "Not clean by {clock(look, look.playback.last)}. Fewest stripes: {fewest} at {time}{caveat}"
}

fn commentary(look: LookAhead) -> Text {
  if look.has_sought_in_vain { return "There are no leaks to go to." }
  count = if look.leaks.is_empty() {
    "No leaks"
  } else {
    look.leaks.size.with_noun("leak", "leaks")
  }

  condition: Text = if look.unsent_patrol is some(index) {
    "send off P{index + 1}'s new loop now"
  } else {
    "give no more orders"
  }

  "{count}. All this is if you {condition}, and she stays hidden."
}
