// The layout that the screens share: a title, the zoo with a panel beside it, a message and the
// keys.
import extra/term_ui as ui
import extra/tui { Frame, Style }
import ./board
import ./grid
import ./scene { Scene }
import ./staff { Member, Role }

pub const columns = 80
pub const rows = 24
pub const board_top = 1
pub const panel_left = board.width + 2
pub const team_top = board_top + 3
const message_top = rows - 4
const keys_top = rows - 2

pub const plain = Style {}
pub const bold = Style { bold: true }
pub const dim = Style { dim: true }

// Draws a page in the middle of the terminal. What runs off the page isn't cut until it reaches the
// terminal's edge, so a test on a large terminal can see it.
pub fn show(draw: fn(edit Frame)) {
  ui.canvas((edit screen) => {
    (left, top) = (max(screen.columns - columns, 0) / 2, max(screen.rows - rows, 0) / 2)
    var frame = Frame.new((screen.columns - left, screen.rows - top))
    draw(edit frame)
    screen.put_frame(left, top, frame)
  })
}

pub fn clock(seconds: Int) -> Text { "{seconds / 60}:{(seconds % 60).zero_pad(2)}" }

// The status is above the panel, and starts farther left if it's too long to fit there.
pub fn draw_title(edit frame: Frame, subtitle: Str, status: Str) {
  frame.put(0, 0, "Zebra Suit Drill", bold)
  frame.append("  {subtitle}", plain)
  frame.put(min(panel_left, columns - status.char_count()), 0, status, bold)
}

pub fn draw_count(edit frame: Frame, scene: Scene) {
  frame.put(panel_left, board_top + 1, "Striped cells: ", plain)
  frame.append("{scene.striped_count()}", bold)
}

pub fn activity(member: Member) -> Str {
  match member.role {
    :patrol if member.is_waiting() => "waiting"
    :patrol if not member.lap.is_empty() => "on a loop"
    :patrol => if member.ahead.is_empty() { "standing" } else { "on the way" }
    :lookout if member.ahead.is_empty() => "on watch"
    :lookout => if member.is_waiting() { "climbing" } else { "on the way" }
  }
}

// Draws one line of the panel's list of staff.
pub fn draw_member(edit frame: Frame, index: Size, role: Role, note: Str, style: Style) {
  mark = board.member_mark(index, role)
  badge = Style { color: mark.color, background: board.role_color(role) }
  frame.put(panel_left, team_top + index, "{mark.glyph}{Char(mark.label)}", badge)
  frame.append(" {note}", style)
}

// Draws samples from the map and their meanings, at the bottom of the panel.
pub fn draw_legend(edit frame: Frame, legend: [(Str, Style, Str)]) {
  top = board_top + grid.rows - legend.size
  for row, (sample, style, meaning) in legend {
    frame.put(panel_left, top + row, sample, style)
    frame.append(" {meaning}", plain)
  }
}

pub fn draw_message(edit frame: Frame, lines: [Text], style: Style = plain) {
  for row, line in lines { frame.put(0, message_top + row, line, style) }
}

pub fn clear_message(edit frame: Frame) {
  for row in message_top..keys_top { frame.put(0, row, " ".repeat(columns), plain) }
}

// Draws one of the two lines of help, from pairs of a key and what it does.
pub fn draw_keys(edit frame: Frame, line: Int, keys: [(Str, Str)]) {
  frame.put(0, keys_top + line, "", plain)
  for (key, action) in keys {
    frame.append(key, bold)
    frame.append(" {action}  ", dim)
  }
}
