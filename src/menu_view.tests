import ./player { Player }

test "z leads from the replay to the list of zoos" {
  (keys, animal) = each(("", "GOATS"), ("j", "LIONS"), ("\x1b[A", "OTTERS"), ("jjj", "GOATS"))
  var player = Player()
  player.press("Xz")
  expect player.sees("Once a year") and player.sees("2 patrols, 1 lookout, 3 padlocks")
  player.press(keys + "\r")
  expect player.sees(animal) and player.count_matches_stripes()
}

test "the list opens at the last drill's zoo, and shows the tip for the one that's chosen" {
  var player = Player(1, level: 1)
  player.press("Xz")
  expect player.sees("One patrol can chase her around a pen all day. It takes two to close a ring.")
  player.press("j")
  expect player.sees("A lookout sees across water, and can hold several boardwalks at once.")
}
