import ./helpers { corridor_zoo }
import ./staff { Member }

// Each line is a second along a corridor: Z is the keeper, / is striped, a dot is watched, X is a
// closed gate, and ! is the keeper being seen.
fn film_of(lines: [Str]) -> Film {
  var film = Film()
  for line in lines {
    var scene = Scene.new(corridor_zoo(), [Member.new(:patrol, 19), Member.new(:patrol, 6)])
    for cell in 0..20 {
      scene.striped[cell] = line.get(cell) is some('Z' | '/')
      scene.watched[cell] = line.get(cell) is some('.' | '!')
      scene.closed[cell] = line.get(cell) == 'X'
    }

    keeper_at = line.find('Z') else line.find('!') else panic("she's in every line")
    film.push(Frozen.of(Shot { scene, keeper_at, has_seen: [] }))
  }

  film
}

test "she hasn't slipped while she keeps to ground that was never cleared, even if it leaks" {
  expect slips(film_of(["Z/..", "/Z/.", "Z///"])).is_empty()
}

test "she slips when she steps onto cleared ground, however long after the stripes did" {
  expect slips(film_of(["/Z..", "//Z ", "///Z"])) == [Slip { second: 1, held_at: 0 }]
  expect slips(film_of(["/Z..", "/Z/ ", "/Z//", "//Z/"])) == [Slip { second: 3, held_at: 0 }]
}

test "stepping into plain sight isn't a slip" { expect slips(film_of(["/Z..", "//!."])).is_empty() }

test "ground that was cleared before her last slip doesn't make another" {
  waiting = List.filled(20, "/Z//"[..])
  expect slips(film_of(["Z...", "/Z  ", "/Z/ "] + waiting + ["//Z/", "///Z"])).size == 1
}

test "following a patrol is one getaway" {
  expect slips(film_of(["Z...", "/Z..", "//Z.", "///Z."])).size == 1
}

test "the worst slip is the one with the fewest stripes, and the later of equals" {
  waiting = List.filled(getaway_seconds, "/Z//"[..])
  (last, worst) = each(("//Z///", 1), ("//Z/", 13), ("..Z", 13))
  film = film_of(["Z.//", "/Z//"] + waiting + ["/Z..", last])
  expect slips(film) == [Slip { second: 1, held_at: 0 }, Slip { second: 13, held_at: 12 }]
  expect worst_slip(film, slips(film))?.second == worst and worst_slip(film, []) is none
}

test "a slip is put down to a gate, or to somebody who looked away" {
  slip = Slip { second: 1, held_at: 0 }
  expect cause(slip, film_of(["//ZX", "///Z"]), corridor_zoo()) == :gate_opened
  expect cause(slip, film_of(["//Z.", "///Z"]), corridor_zoo()) == :looked_away(1)
}
