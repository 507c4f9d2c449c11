// Groups similar edges, so that one correction can serve many pairs.

import ./distances { Leeway }
import ./white { Edge, Eye, fine }

// `of_edge` gives each edge's class, and `members` each class's edges.
pub data Classes { of_edge: List<Size>, members: List<List<Size>> }

// Each edge joins the class whose first member it's most like, if they're alike enough. Comparing
// with that one member keeps a class from drifting by small steps, as from an o to an n.
pub fn Classes.group(edges: Set<Edge>, eye: Eye) -> Classes {
  // On real fonts this gives the shortest tables, almost whatever the tolerance. Tighter classes
  // need more corrections, and looser ones more exceptions.
  limit = eye.depth * fine / 5

  var of_edge = List<Size>(), members = List<List<Size>>()
  for at in 0..edges.size {
    differences = members.map(class => eye.difference(edges.key_at(class[0]), edges.key_at(at)))
    if differences.find_min_by(difference => difference) is some(class)
        and differences[class] <= limit {
      of_edge.push(class)
      members[class].push(at)
    } else {
      of_edge.push(members.size)
      members.push([at])
    }
  }

  Classes { of_edge, members }
}

// Given the corrections that each pair from two classes would accept, returns the one that leaves
// the fewest of them needing an exception. It's 0 unless a correction would shorten the table.
pub fn shared_correction(pairs: [Leeway]) -> Int {
  uncorrected = pairs.count(pair => pair.allows(0))
  if uncorrected == pairs.size { return 0 }

  // The most ranges overlap at the start of one of them.
  starts = pairs.map(pair => pair.least).sorted()
  ends = pairs.map(pair => pair.most).sorted()
  var best_start = 0, most_served = 0, ended = 0
  for started, start in starts {
    while ends[ended] < start { ended += 1 }
    if started + 1 - ended > most_served {
      (best_start, most_served) = (start, started + 1 - ended)
    }
  }

  if most_served <= uncorrected { return 0 }

  // Any amount in the overlap serves the same pairs, so take the nearest to what they want.
  served = pairs.filter(pair => pair.allows(best_start))
  best_end = served.map(pair => pair.most).min() else panic("some pair is served")
  (served.sum(pair => pair.ideal) / served.size).clamp(best_start, best_end)
}
