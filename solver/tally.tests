import random
import vectors { vec3 }
import extra/space { Quat }

// The turns gather around a few places, so that votes often support some of each other and not all.
fn drawn_votes(seed: Int, threshold: F64) -> List<Vote> {
  var rng = random.new(seed)
  places = List.filled_by(3, _ => vec3(rng.normal(), rng.normal(), rng.normal()) * 2.0)
  List.filled_by(1 + rng.below(30), link => {
    offset = vec3(rng.normal(), rng.normal(), rng.normal()) * (threshold / 2.0)
    turn = Quat.from_rotation_vector(places[rng.below(3)] + offset)
    Vote { hop: Hop { link, from: 0, to: 1 }, turn }
  })
}

test "a tally's leader has as many supporters as comparing every pair finds" (seed: u32) {
  threshold = each(0.0, 0.001, 0.1, 2.0)
  cast = drawn_votes(seed, threshold)
  var tally = Tally(threshold)
  for vote in cast { tally.toggle(vote) }

  // A second vote of a link takes the first away.
  for vote in cast[..cast.size / 3] { tally.toggle(vote) }
  left = cast[cast.size / 3..]
  reach = votes.reach_of(threshold)
  most = left.map(vote => left.count(other => other.supports(vote, reach))).max()
  expect tally.leaders(least: 1)?.size == most
}

test "of two places with equal support, a tally leads with the nearer" {
  var tally = Tally(0.1)
  for link, angle in [2.0, 2.0, -1.0, -1.0] {
    turn = Quat.from_rotation_vector(vec3(0.0, 0.0, angle))
    tally.toggle(Vote { hop: Hop { link, from: 0, to: 1 }, turn })
  }

  expect tally.leaders(least: 2) is some(hops) and hops.map(hop => hop.link) == [2, 3]
}
