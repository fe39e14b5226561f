// Proofs about whole drills. Nothing calls these functions, which are here for their claims. This
// is a part of drill so that they can speak of the keeper and the film.
part of drill

// A player who has cleared every stripe is never left searching an empty zoo.
pub proof fn clean_sweep_finds_her(drill: Drill) {
  require every cell in 0..cell_count { not drill.scene.striped[cell] }

  claim drill.outcome == :found
}

// Whether two drills have gone the same way so far, apart from where she is and what she knows.
pub spec fn same_but_for_keeper(a: Drill, b: Drill) -> Bool {
  a.level == b.level
    and a.zoo == b.zoo
    and a.scene == b.scene
    and a.padlocked == b.padlocked
    and a.undos == b.undos
    and a.outcome == b.outcome
    and a.film.size == b.film.size
    and every second in 0..a.film.size { a.film[second].scene == b.film[second].scene }
}

pub proof fn start_hides_her(level: Level, seed: Int, other_seed: Int) {
  claim if Drill.new(level, seed) returns a and Drill.new(level, other_seed) returns b {
    same_but_for_keeper(a, b)
  }
}

// Only finding her can make two such drills differ.
pub fn second_hides_her(edit a: Drill, edit b: Drill) -> ProofOnly<Bool> {
  proved require same_but_for_keeper(a, b)
  claim result

  a.advance()
  b.advance()
  proof_only(a.outcome == :found or b.outcome == :found or same_but_for_keeper(a, b))
}

// Whether two drills are the same, the keeper and the film included, but for what can be undone.
spec fn same_but_for_undos(a: Drill, b: Drill) -> Bool {
  a.level == b.level
    and a.zoo == b.zoo
    and a.scene == b.scene
    and a.padlocked == b.padlocked
    and a.outcome == b.outcome
    and a.keeper == b.keeper
    and a.film == b.film
}

// These three show that an order that's undone in the same second changes only what can be undone,
// and that this makes no difference to the seconds that follow.
pub fn undone_loop_leaves_no_trace(
  edit drill: Drill,
  member: Size,
  stops: [Stop],
) -> ProofOnly<Bool> {
  claim result

  spec before = drill
  drill.send_patrol(member, stops)
  drill.undo_order(member)
  proof_only(same_but_for_undos(drill, before))
}

pub fn undone_post_leaves_no_trace(edit drill: Drill, member: Size, post: Cell) -> ProofOnly<Bool> {
  claim result

  spec before = drill
  scene = copy drill.scene
  drill.post_lookout(member, post)
  if drill.scene != scene { drill.undo_order(member) }  // Otherwise it wasn't an order.
  proof_only(same_but_for_undos(drill, before))
}

pub fn second_ignores_undos(edit a: Drill, edit b: Drill) -> ProofOnly<Bool> {
  proved require same_but_for_undos(a, b)
  claim result

  a.advance()
  b.advance()
  proof_only(same_but_for_undos(a, b))
}
