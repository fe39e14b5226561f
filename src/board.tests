import ./helpers { corridor_zoo, stops_at }
import ./staff { Member }

test "stripes that flow back are red for four seconds, and ones that were never cleared aren't" {
  zoo = corridor_zoo()
  var member = Member.new(:patrol, 5)
  member.patrol(zoo, stops_at([19]))

  var scene = Scene.new(zoo, [member]), styles = List<Style>()
  for _ in 0..=5 {
    drawn = tiles(zoo, scene, scene.closed, Map())
    expect drawn[0].style == striped_style
    styles.push(drawn[2].style)
    scene = scene.next(zoo, scene.closed)
  }

  expect styles == [
    watched_style,
    flowed_back_style,
    flowed_back_style,
    flowed_back_style,
    flowed_back_style,
    striped_style,
  ]
}
