// Finding a way round lakes, crags and drifts.
import ./grid { Spot }
import ./meadow { Meadow }

// `first_step` begins the shortest way to `end`.
pub data Trail { first_step: Spot, end: Spot }

// The trail to the goal, or else to as near it as an elk can get. It's none if that's no nearer
// than where the elk stands.
pub fn find(meadow: Meadow, from: Spot, goal: Spot) -> Trail? {
  var is_seen = List.filled(grid.spot_count, false), waiting = Deque<Trail>()
  var best = Trail { first_step: from, end: from }
  is_seen[from.index()] = true
  waiting.push_back(best)
  while best.end != goal and waiting.pop_front() is some(trail) {
    if gap(trail.end, goal) < gap(best.end, goal) { best = trail }
    for next in trail.end.around() {
      if is_seen[next.index()] or not meadow.at(next).is_passable() { continue }
      is_seen[next.index()] = true
      first_step = if trail.end == from { next } else { trail.first_step }
      waiting.push_back(Trail { first_step, end: next })
    }
  }

  if best.end == from { none } else { best }
}

fn gap(a: Spot, b: Spot) -> Int { (a.column - b.column).abs() + (a.row - b.row).abs() }
