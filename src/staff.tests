fn corridor() -> Zoo { Zoo.new("@@" + "  ".repeat(19)) }

fn track(edit member: Member, seconds: Int) -> List<Cell> {
  var cells = List<Cell>()
  for _ in 0..seconds {
    member.advance()
    cells.push(member.at)
  }

  cells
}

test "somebody with no orders stays put" {
  var member = Member.new(each(Role.all), 4)
  expect track(edit member, 2) == [4, 4]
}

test "a patrol walks to its loop, and then keeps going around" {
  var member = Member.new(:patrol, 0)
  member.patrol(corridor(), [2, 4])
  expect track(edit member, 11) == [1, 2, 3, 4, 3, 2, 3, 4, 3, 2, 3]
}

test "new orders start from wherever the patrol has got to" {
  var member = Member.new(:patrol, 0)
  member.patrol(corridor(), [0, 9])
  _ = track(edit member, 3)
  member.patrol(corridor(), [1])
  expect track(edit member, 4) == [2, 1, 1, 1]
}

test "a lookout sees little until three seconds after reaching the post" {
  var member = Member.new(:lookout, 0)
  member.post(corridor(), 2)
  expect track(edit member, 4) == [1, 2, 2, 2] and member.sight() == 1
  expect track(edit member, 1) == [2] and member.sight() == 6

  member.post(corridor(), 2)
  expect member.sight() == 6
}

test "the team watches what any of them sees" {
  watched = watched_by([Member.new(:patrol, 0), Member.new(:lookout, 12)], corridor())
  for cell in 0..cell_count { expect watched[cell] == (cell is 0..=3 | 6..=18) }
}
