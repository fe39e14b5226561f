// The first screen, which explains the drill and offers the zoos.
import extra/term_ui as ui
import extra/tui { Frame, Style }
import ./app { App }
import ./board
import ./levels { Level }
import ./page

const margin = 2
const story_top = 4
const list_top = 14

const story = """
  Once a year a keeper dresses as a zebra and hides, and the rest of the zoo
  practices finding her. You can't see her, but every place that she could
  have reached unseen is striped. Ground that your staff watch is cleared,
  and the stripes flow back as soon as they look away.

  Draw loops for the patrols, post the lookouts and padlock the gates. She
  moves as fast as they do, and learns the loop of any patrol that she spots.
  Clear every stripe, and she has nowhere left to hide.
  """

pub fn handle_keys(edit app: App) {
  count = levels.all.size
  if ui.is_pressed(:down) or ui.is_pressed(:char('j')) { app.level = (app.level + 1) % count }
  if ui.is_pressed(:up) or ui.is_pressed(:char('k')) {
    app.level = (app.level - 1).floor_mod(count)
  }

  if ui.is_pressed(:enter) { app.start_drill() }
}

pub fn draw(edit frame: Frame, chosen: Size) {
  for row in 0..3 {
    frame.put(0, row, "{board.stripe}".repeat(page.columns), board.striped_style)
  }

  title = "  Z E B R A   S U I T   D R I L L  "
  frame.put((page.columns - title.size) / 2, 1, title, board.striped_style)

  for row, line in story.lines() { frame.put(margin, story_top + row, line, page.plain) }
  for index, level in levels.all {
    frame.put(margin, list_top + index, " {level.name.pad_end(16)}", Style {
      bold: true,
      reverse: index == chosen,
    })

    frame.append("  {resources(level)}", page.dim)
  }

  frame.put(margin, list_top + levels.all.size + 1, levels.all[chosen].tip, page.plain)
  page.draw_keys(edit frame, 1, [("Up Down", "choose a zoo"), ("Enter", "start"), ("q", "quit")])
}

fn resources(level: Level) -> Text {
  [
    level.patrols.with_noun("patrol", "patrols"),
    level.lookouts.with_noun("lookout", "lookouts"),
    level.padlocks.with_noun("padlock", "padlocks"),
    "{page.clock(level.seconds)} on the clock",
  ].join(", ")
}
