// Each test is about one row of cells, which it writes as text with an x for each yes.

fn layer(marks: Str) -> Layer {
  var cells = [false; cell_count]
  for cell, mark in marks.bytes { cells[cell] = mark == 'x' }
  cells
}

const corridor = "@@    []    ~~  "

fn after(before: Str, closed: Str = "", watched: Str = "") -> Layer {
  spread(layer(before), Zoo.new(corridor), layer(closed), layer(watched))
}

test "at first, all open ground is striped unless it's watched" {
  expect at_start(Zoo.new(corridor), layer("...x"), layer("xx")) == layer("..x.xx.x")
}

test "stripes flow one cell a second" { expect after("..x") == layer(".xxx") }

test "watched ground is cleared, and is striped again once it's left" {
  expect after("xxxxx", watched: "xx") == layer("..xxxx")
  expect after("..xxxx") == layer(".xxxxx")
}

test "a closed gate and a wall both stop the stripes" {
  expect after("xxx", closed: "...x") == layer("xxx")
  expect after(".....x") == layer("....xx")
}

test "if she could be in a gateway as it closes, she could step out on either side" {
  expect after("...x", closed: "...x") == layer("..x.x")
}

test "stripes never come from nowhere" { expect after("") == layer("") }
