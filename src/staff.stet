// The people who search, and their orders. They carry keys, so a closed gate doesn't stop them.
import ./grid { Cell, Layer, cell_count, is_step }
import ./paths { Stop, avoids_walls, end_of_walk, is_walk }
import ./sight
import ./zoo { Zoo }

pub table Role | best_sight: Int {
  patrol       | 3
  lookout      | 6
}

// A lookout only sees far from the top of a ladder. Without the climb, one who was sent a cell at a
// time would do a patrol's job better than the patrol.
const climb_seconds = 3
const sight_carrying_ladder = 1

pub type Member {
  pub readonly role: Role,
  pub readonly at: Cell,
  // Where they'll be in each of the coming seconds, until they reach their post or finish a lap.
  // A wait or a climb is the same cell over again.
  pub readonly ahead: List<Cell> = [],
  // The loop that they walk after that, over and over.
  pub readonly lap: List<Cell> = [],
}
  // Their route has no gaps, even where one lap ends and the next begins.
  claim is_walk(@at, @ahead) and is_loop(end_of_walk(@at, @ahead), @lap)
  claim every method { @role == old @role and is_step(old @at, @at) }
  claim every method except [advance] { @at == old @at }

spec fn is_loop(start: Cell, lap: [Cell]) -> Bool {
  is_walk(start, lap) and end_of_walk(start, lap) == start
}

// Whether they're out of the walls, and will be for as long as they follow their orders.
pub spec fn keeps_to_paths(member: Member, zoo: Zoo) -> Bool {
  zoo.ground[member.at] is :path | :gateway
    and avoids_walls(zoo, member.ahead)
    and avoids_walls(zoo, member.lap)
}

// Whether their route goes to the first stop and then around them all in order, and stands still
// only for each stop's wait.
pub spec fn is_sent_around(member: Member, stops: [Stop]) -> Bool {
  stops.size > 0
    and paths.is_leg(member.at, stops[0], member.ahead)
    and if stops.size > 1 {
      paths.are_legs(stops, stops.size, member.lap)
    } else {
      member.lap.size == 0
    }
}

pub fn Member.new(role: Role, at: Cell) -> Member { Member { role, at } }

// Has them walk to the first stop, and then around all of the stops for good.
pub fn Member.patrol(edit self, zoo: Zoo, stops: [Stop]) {
  require not stops.is_empty()

  claim is_sent_around(self, stops)
  claim avoids_walls(zoo, @ahead) and avoids_walls(zoo, @lap)

  @ahead = paths.leg(zoo, @at, stops[0])
  @lap = paths.lap(zoo, stops)
}

// Has them walk to the post, climb their ladder and stay there.
pub fn Member.post(edit self, zoo: Zoo, post: Cell) {
  claim end_of_walk(@at, @ahead) == post and if old @lap.is_empty() { @lap.is_empty() }
  claim if keeps_to_paths(old self, zoo) { keeps_to_paths(self, zoo) }

  // They're never on watch later than if they went straight there and climbed.
  claim @ahead.size <= paths.walk(zoo, @at, post).size + 3

  // Repeating their order puts them on watch sooner, or else changes nothing.
  claim if end_of_walk(old @at, old @ahead) == post {
    @ahead.size < old @ahead.size or self == old self
  }

  route = paths.walk(zoo, @at, post) + List.filled(climb_seconds, post)
  if (@ahead.last() else @at) == post and @ahead.size <= route.size { return }
  @ahead = route
  @lap = []
}

// Whether their route goes back to where they were `earlier` without a pause, and from there is
// exactly what it was then.
pub spec fn has_resumed(member: Member, earlier: Member) -> Bool {
  back = member.ahead.size - earlier.ahead.size
  back >= 0
    and paths.is_leg(member.at, Stop { cell: earlier.at }, member.ahead[..back])
    and member.ahead[back..] == earlier.ahead
    and member.lap == earlier.lap
}

// Has them pick up the orders that they had `earlier`, from the point that they had reached. If
// they've left it, they walk back first.
pub fn Member.resume(edit self, zoo: Zoo, earlier: Member) {
  claim has_resumed(self, earlier)
  claim if @at == earlier.at and @role == earlier.role { self == earlier }
  claim if keeps_to_paths(old self, zoo) and keeps_to_paths(earlier, zoo) {
    keeps_to_paths(self, zoo)
  }

  @ahead = paths.walk(zoo, @at, earlier.at) + earlier.ahead
  @lap = earlier.lap
}

// Whether they've moved on to the next cell of their route, or stayed put if they have none.
pub spec fn has_advanced(before: Member, after: Member) -> Bool {
  route = if before.ahead.size == 0 { before.lap } else { before.ahead }
  if route.size == 0 { return after == before }
  after.at == route[0]
    and after.ahead == route[1..]
    and after.lap == before.lap
    and after.role == before.role
}

// Follows their orders for one second.
pub fn Member.advance(edit self) {
  claim has_advanced(old self, self)

  if @ahead.is_empty() { @ahead = @lap }
  if not @ahead.is_empty() { @at = @ahead.remove(0) }
}

// Whether their orders have them spend the next second where they are.
pub fn Member.is_waiting(self) -> Bool { (@ahead.first() else @lap.first()) == @at }

pub fn Member.sight(self) -> Int {
  if @role is :lookout and not @ahead.is_empty() { sight_carrying_ladder } else { @role.best_sight }
}

pub fn Member.sees(self, zoo: Zoo, cell: Cell) -> Bool {
  // The distances are written out as README.md has them, so that a wrong constant is noticed.
  claim result == sight.is_in_view(
    zoo,
    @at,
    cell,
    if @role is :patrol { 3 } else if @ahead.size > 0 { 1 } else { 6 },
  )

  sight.can_see(zoo, @at, cell, @sight())
}

// Returns all that at least one of these people can see.
pub fn watched_by(team: [Member], zoo: Zoo) -> Layer {
  claim every cell in 0..cell_count { result[cell] == team.any(member => member.sees(zoo, cell)) }

  var watched = [false; cell_count]
  for cell in 0..cell_count { watched[cell] = team.any(member => member.sees(zoo, cell)) }
  watched
}
