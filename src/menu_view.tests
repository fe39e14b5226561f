import ./player { Player }

test "z leads from the replay to the list of zoos" {
  (keys, animal) = each(("", "GOATS"), ("j", "LIONS"), ("\x1b[A", "OTTERS"), ("jjj", "GOATS"))
  var player = Player()
  player.press("Xz")
  expect player.sees("Once a year") and player.sees("2 patrols, 1 lookout, 3 padlocks")
  player.press(keys + "\r")
  expect player.sees(animal) and player.count_matches_stripes()
}
