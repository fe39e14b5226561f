import ./grid { cell_at }
import ./helpers { corridor_zoo, stops_at }

const no_gates: Layer = [false; cell_count]

const block = """
  @@                            ##
    ##########################  ##
    ##########################  ##
    ##########################  ##
    ##########################  ##
    ##########################  ##
    ##########################  ##
                                ##
  """

const fork = """
  @@                        ##
  ############  ##############
  ############  ##############
  ############  ##############
  ############  ##############
  """

fn patrolling(zoo: Zoo, stops: [Cell]) -> Member {
  var member = Member.new(:patrol, stops[0])
  member.patrol(zoo, stops_at(stops))
  member
}

// Returns how many seconds she lasts against one patrol, up to 100.
fn seconds_unseen(zoo: Zoo, take keeper: Keeper, take member: Member) -> Int {
  for second in 1..=100 {
    keeper = keeper.moved(zoo, no_gates, [member], second)
    member.advance()
    if member.sees(zoo, keeper.at) { return second - 1 }
  }

  100
}

test "one patrol never catches her on a ring" {
  zoo = Zoo.new(block)
  member = patrolling(zoo, [0, cell_at(14, 0), cell_at(14, 7), cell_at(0, 7)])
  expect seconds_unseen(zoo, Keeper.new(cell_at(14, 3), 1, each(0..4)), member) == 100
}

test "in a dead end, she backs away for as long as she can" {
  zoo = corridor_zoo()
  expect seconds_unseen(zoo, Keeper.new(8, 1, each(0..4)), patrolling(zoo, [0, 19])) == 15
}

test "she spots a patrol over a hedge if it's near, and along a path if it's far" {
  zoo = Zoo.new(block)
  expect can_spot(zoo, cell_at(0, 4), Member.new(:patrol, cell_at(3, 0)))
  expect not can_spot(zoo, cell_at(0, 4), Member.new(:patrol, cell_at(4, 0)))
  expect can_spot(zoo, 0, Member.new(:patrol, 12)) and not can_spot(zoo, 0, Member.new(:patrol, 13))
}

test "she spots a lookout from 8 cells over a hedge, up the ladder or not, and 12 along a path" {
  zoo = Zoo.new(block)
  (column, row, is_seen) = each((7, 0, true), (8, 0, false), (7, 7, true), (8, 7, false))
  var lookout = Member.new(:lookout, cell_at(column, row))
  if each(false, true) { lookout.post(zoo, 0) }
  expect can_spot(zoo, cell_at(0, 4), lookout) == is_seen
  expect can_spot(zoo, 0, Member.new(:lookout, 12))
    and not can_spot(zoo, 0, Member.new(:lookout, 13))
}

test "she only takes notes on people whom she has seen" {
  zoo = Zoo.new(block)
  team = [patrolling(zoo, [4, 9]), patrolling(zoo, [cell_at(9, 7), cell_at(14, 7)])]
  notes = Keeper.new(0, 2, 0).moved(zoo, no_gates, team, 1).notes
  expect notes[0]?.at == 5 and notes[1] is none
}

test "she goes by the old loop if a patrol's orders change out of her sight" {
  zoo = Zoo.new(block)
  keeper = Keeper.new(0, 1, 0).moved(zoo, no_gates, [patrolling(zoo, [8, 12])], 1)
  elsewhere = patrolling(zoo, [cell_at(14, 7), cell_at(9, 7)])
  expect keeper.moved(zoo, no_gates, [elsewhere], 2).notes[0]?.at == 10
}

test "she learns a loop's waits with the loop, and follows them out of her sight" {
  zoo = Zoo.new(block)
  var member = Member.new(:patrol, 8)
  member.patrol(zoo, [paths.Stop { cell: 9, wait: 3 }, paths.Stop { cell: 12, wait: 1 }])
  var keeper = Keeper.new(0, 1, 0).moved(zoo, no_gates, [member], 1)
  for second, expected in [9, 9, 9, 9, 10, 11, 12, 12, 11, 10, 9, 9] {
    expect keeper.notes[0]?.at == expected
    keeper = keeper.moved(zoo, no_gates, [Member.new(:patrol, grid.cell_count - 1)], second + 2)
  }
}

test "she uses a patrol's wait to get out of a dead end that it's about to search" {
  zoo = Zoo.new(fork)
  var member = Member.new(:patrol, 0)
  (wait, is_caught) = each((0, true), (8, false))
  member.patrol(zoo, [paths.Stop { cell: 0, wait }, paths.Stop { cell: 12 }])
  expect (seconds_unseen(zoo, Keeper.new(12, 1, each(0..4)), member) < 100) == is_caught
}

test "she backs away from a patrol in plain view, even toward where she last saw another" {
  zoo = Zoo.new(block)
  keeper = Keeper { ..Keeper.new(8, 2, 0), notes: [none, Member.new(:patrol, 12)] }
  team = [patrolling(zoo, [4, 14]), Member.new(:patrol, cell_at(9, 7))]
  expect keeper.moved(zoo, no_gates, team, 2).at == 9
}

test "she steps out of a gateway as it closes" {
  var closed = no_gates
  closed[1] = true
  expect Keeper.new(1, 0, each(0..4)).moved(Zoo.new("@@[]  "), closed, [], 1).at is 0 | 2
}
