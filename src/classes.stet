// Groups similar edges, so that one correction can serve many pairs.

import ./distances { Leeway }
import ./faces { Face }
import ./profiles { Profile }
import ./white { fine }

// `of_edge` gives each edge's class, and `members` each class's edges.
pub data Classes { of_edge: List<Size>, members: List<List<Size>> }

// Each edge joins the class of its group whose first member it's most like, if they're alike
// enough. Comparing with that one member keeps a class from drifting by small steps, as from an o
// to an n.
pub fn Classes.group(faces: Set<Face>) -> Classes {
  // Edges of one group that are sampled the same are in one class, whatever else sets them apart.
  claim result.of_edge.size == faces.size and every i in 0..faces.size {
    every j in 0..faces.size {
      (one, other) = (faces.key_at(i), faces.key_at(j))
      if one.group == other.group and one.edge.profile == other.edge.profile {
        result.of_edge[i] == result.of_edge[j]
      }
    }
  }

  var of_edge = List<Size>(), members = List<List<Size>>()
  var classes_by_group = Map<Size?, List<Size>>(), class_by_samples = Map<(Size?, Profile), Size>()
  for at in 0..faces.size {
    invariant of_edge.size == at and every i in 0..at {
      done = faces.key_at(i)
      class_by_samples.get((done.group, done.edge.profile)) == of_edge[i]
    }

    face = faces.key_at(at)

    // The same samples are only judged once, because a nearer class may have begun since.
    samples = (face.group, face.edge.profile)
    if class_by_samples.get(samples) is some(class) {
      of_edge.push(class)
      members[class].push(at)
      continue
    }

    eye = face.standard.eye

    // On real fonts this gives the shortest tables, almost whatever the tolerance. Tighter classes
    // need more corrections, and looser ones more exceptions.
    limit = eye.depth * fine / 5
    edit classes = classes_by_group.get_or_insert(face.group, [])
    differences =
      classes.map(class => eye.difference(faces.key_at(members[class][0]).edge, face.edge))
    if differences.find_min_by(difference => difference) is some(nearest)
        and differences[nearest] <= limit {
      of_edge.push(classes[nearest])
      members[classes[nearest]].push(at)
    } else {
      classes.push(members.size)
      of_edge.push(members.size)
      members.push([at])
    }

    class_by_samples[samples] = of_edge[at]
  }

  Classes { of_edge, members }
}

// The corrections that the pairs from two classes would accept. Two classes may have a hundred
// million pairs, so it keeps only the amounts at which a pair's leeway starts or has just ended.
pub type Tally { changes: Map<Int, Served> }

// A number of pairs, and the sum of their ideal corrections.
data Served { count: Int = 0, ideals: Int = 0 }

pub fn Tally.new() -> Tally { Tally { changes: Map() } }

pub fn Tally.add(edit self, pair: Leeway) {
  @changes.get_or_insert(pair.least, Served {}).add(1, pair.ideal)
  @changes.get_or_insert(pair.most + 1, Served {}).add(-1, -pair.ideal)
}

// Returns the correction that leaves the fewest pairs needing an exception. It's 0 unless a
// correction would serve more pairs than none does.
pub fn Tally.shared_correction(self) -> Int {
  amounts = @changes.keys().sorted()
  var served = Served {}, best = Served {}, best_at = 0, uncorrected = 0
  for at, amount in amounts {
    change = @changes[amount]
    served.add(change.count, change.ideals)
    if amount <= 0 { uncorrected = served.count }
    if served.count > best.count { (best, best_at) = (served, at) }
  }

  if best.count <= uncorrected { return 0 }

  // Any amount before the next change serves the same pairs, so take the nearest to what they want.
  (best.ideals / best.count).clamp(amounts[best_at], amounts[best_at + 1] - 1)
}

fn Served.add(edit self, count: Int, ideals: Int) {
  @count += count
  @ideals += ideals
}
