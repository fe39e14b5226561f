// The people who search, and their orders. They carry keys, so a closed gate doesn't stop them.
import ./grid { Cell, Layer, cell_count }
import ./paths
import ./sight
import ./zoo { Zoo }

pub table Role | best_sight: Int {
  patrol       | 3
  lookout      | 6
}

// A lookout only sees far from the top of a ladder. Without the climb, one who was sent a cell at a
// time would do a patrol's job better than the patrol.
const climb_seconds = 3
const sight_carrying_ladder = 1

pub type Member {
  pub readonly role: Role,
  pub readonly at: Cell,
  // Where they'll be in each of the coming seconds, until they reach their post or finish a lap.
  pub readonly ahead: List<Cell> = [],
  // The loop that they walk after that, over and over.
  pub readonly lap: List<Cell> = [],
}

pub fn Member.new(role: Role, at: Cell) -> Member { Member { role, at } }

// Has them walk to the first stop, and then around all of the stops for good.
pub fn Member.patrol(edit self, zoo: Zoo, stops: [Cell]) {
  require not stops.is_empty()

  @ahead = paths.walk(zoo, @at, stops[0])
  @lap = paths.lap(zoo, stops)
}

// Has them walk to the post, climb their ladder and stay there.
pub fn Member.post(edit self, zoo: Zoo, post: Cell) {
  if @at == post and @ahead.is_empty() { return }
  @ahead = paths.walk(zoo, @at, post) + List.filled(climb_seconds, post)
  @lap = []
}

// Follows their orders for one second.
pub fn Member.advance(edit self) {
  if @ahead.is_empty() { @ahead = @lap }
  if not @ahead.is_empty() { @at = @ahead.remove(0) }
}

pub fn Member.sight(self) -> Int {
  if @role is :lookout and not @ahead.is_empty() { sight_carrying_ladder } else { @role.best_sight }
}

pub fn Member.sees(self, zoo: Zoo, cell: Cell) -> Bool { sight.can_see(zoo, @at, cell, @sight()) }

// Returns all that at least one of these people can see.
pub fn watched_by(team: [Member], zoo: Zoo) -> Layer {
  claim every cell in 0..cell_count { result[cell] == team.any(member => member.sees(zoo, cell)) }

  var watched = [false; cell_count]
  for cell in 0..cell_count { watched[cell] = team.any(member => member.sees(zoo, cell)) }
  watched
}
