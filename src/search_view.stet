// The screen and the keys while a drill is under way.
import extra/term_ui as ui
import extra/tui { Frame, Key, Style }
import ./board { Mark }
import ./drill { Drill }
import ./grid { Cell }
import ./orders { Orders }
import ./page { panel_left, plain }
import ./scene { Scene }
import ./search { Action, Search }
import ./timeline
import ./zoo { Zoo }

table Direction | arrow: Key | letter: Char | capital: Char | columns: Int | rows: Int {
  left          | :left      | 'h'          | 'H'           | -1           | 0
  down          | :down      | 'j'          | 'J'           | 0            | 1
  up            | :up        | 'k'          | 'K'           | 0            | -1
  right         | :right     | 'l'          | 'L'           | 1            | 0
}

const stop_style = Style { color: :black, background: board.role_color(:patrol) }

const legend = [("W ", stop_style, "stop with a wait")] + board.ground_legend[..]

pub fn handle_keys(edit search: Search) {
  if pressed_action(search) is some(action) { search.handle_key(action) }
  if not search.is_paused and ui.every("second", search.beat()) { search.advance() }
}

fn pressed_action(search: Search) -> Action? {
  for way in Direction.all {
    if ui.is_pressed(way.arrow) or ui.is_pressed(:char(way.letter)) {
      return :move_cursor(way.columns, way.rows)
    }

    if ui.is_pressed(way.arrow, mods: :shift) or ui.is_pressed(:char(way.capital)) {
      return :run_cursor(way.columns, way.rows)
    }
  }

  team_size = search.drill.scene.team.size
  for member in 0..team_size {
    if ui.is_pressed(:char(Char(u8('1' + member)))) { return :select(member) }
  }

  if ui.is_pressed(:tab) { return :select((search.orders.selected + 1) % team_size) }
  if ui.is_pressed(:enter) { return :confirm }
  if ui.is_pressed(:backspace) or ui.is_pressed(:char('h'), mods: :ctrl) { return :take_back_stop }
  if ui.is_pressed(:escape) { return :drop_loop }
  if ui.is_pressed(:char('u')) { return :undo_order }
  if ui.is_pressed(:char('g')) { return :use_gate }
  if ui.is_pressed(:char('+')) or ui.is_pressed(:char('=')) { return :change_wait(1) }
  if ui.is_pressed(:char('-')) { return :change_wait(-1) }
  if ui.is_pressed(:char(' ')) { return :toggle_pause }
  if ui.is_pressed(:char('f')) { return :toggle_speed }
  if ui.is_pressed(:char('.')) { return :step }
  if ui.is_pressed(:char('X')) { return :call_off }
  none
}

// Its helpers are handed parts of the drill, and never the whole, which has the keeper in it.
pub fn draw(edit frame: Frame, search: Search) {
  drill = search.drill
  pace = if search.is_paused { "PAUSED" } else if search.is_fast { "FAST" } else { "" }
  clock = "{page.clock(drill.scene.second)} of {page.clock(drill.level.seconds)} {pace}"
  page.draw_title(edit frame, drill.level.name, clock)

  marks = order_marks(search.orders, drill.zoo, drill.scene)
  tiles = board.tiles(drill.zoo, drill.scene, drill.padlocked, marks)
  board.draw(edit frame, page.board_top, tiles, search.orders.cursor)
  page.draw_count(edit frame, drill.scene)
  draw_team(edit frame, search.orders, drill.scene, drill.spare_padlocks())
  page.draw_legend(edit frame, legend)
  seconds = timeline.seconds(drill.level.seconds, drill.scene.second)
  timeline.draw(edit frame, seconds.map(second => drill.striped_count_at(second)))

  if search.refusal is some(refusal) {
    page.draw_message(edit frame, [refusal.message], Style { color: :red, bold: true })
  } else {
    page.draw_message(edit frame, hint(search.orders, drill.scene))
  }

  page.draw_keys(edit frame, 0, [
    ("Arrows", "move (Shift: run)"),
    ("1-{drill.scene.team.size}", "choose staff"),
    ("Enter", "stop or post"),
    ("+ -", "wait"),
    ("g", "gate"),
  ])
  page.draw_keys(edit frame, 1, [
    ("u", "undo"),
    ("Space", "run/pause"),
    (".", "step"),
    ("f", "fast"),
    ("p", "look ahead"),
    ("X", "call it off"),
    ("q", "quit"),
  ])
}

// Later marks cover earlier ones, so whoever is selected is drawn last.
fn order_marks(orders: Orders, zoo: Zoo, scene: Scene) -> Map<Cell, Mark> {
  var marks = Map<Cell, Mark>()
  chosen = scene.team[orders.selected]
  route = if orders.stops.is_empty() { chosen.ahead + chosen.lap } else { orders.draft_lap(zoo) }
  board.mark_route(edit marks, zoo, route, chosen.role)
  board.mark_team(edit marks, scene)
  marks[chosen.at] = board.member_mark(orders.selected, chosen.role)
  for stop in orders.stops {
    marks[stop.cell] = board.styled_mark(if stop.wait > 0 { 'W' } else { '+' }, stop_style)
  }

  marks
}

fn draw_team(edit frame: Frame, orders: Orders, scene: Scene, spare_padlocks: Int) {
  for index, member in scene.team {
    is_selected = index == orders.selected
    page.draw_member(edit frame, index, member.role, page.activity(member), Style {
      bold: is_selected,
    })

    if is_selected { frame.append(" <", page.bold) }
  }

  row = page.team_top + scene.team.size + 1
  frame.put(panel_left, row, "Spare padlocks: {spare_padlocks}", plain)
  if orders.stop_at_cursor() is some(index) {
    frame.put(panel_left, row + 1, "Wait here: {orders.stops[index].wait} s", page.bold)
  }
}

fn hint(orders: Orders, scene: Scene) -> List<Text> {
  number = orders.selected + 1
  if orders.selected_role(scene) is :lookout {
    ["Lookout {number}: move to a spot with a long view, and press Enter."]
  } else if orders.stops.is_empty() {
    ["Patrol {number}: move to the first stop of a new loop, and press Enter."]
  } else {
    [
      "Patrol {number}: Enter adds a stop. Enter again on any stop sends the patrol off.",
      "+ and - set a stop's wait. Backspace takes back a stop, and Esc drops the loop.",
    ]
  }
}

// Nothing calls this. It's here for its claim: every character and color of the page is the same
// wherever she is.
pub fn page_hides_her(blank: Frame, a: Search, b: Search) -> ProofOnly<Bool> {
  proved require a.same_but_for_keeper(b)
  claim result

  var page_a = copy blank, page_b = copy blank
  draw(edit page_a, a)
  draw(edit page_b, b)
  proof_only(identical(page_a, page_b))
}
