// Chooses the correction that serves the most pairs.

import ./distances { Target }
import ./units { Length }

// The correction that a pair wants, and the range that would do instead.
pub data Leeway { ideal: Int, least: Int, most: Int }

// `margins` is the part of the distance that the pair has without any correction.
pub fn Leeway.new(target: Target, margins: Int, tolerance: Length) -> Leeway {
  ideal = target.distance - margins
  slack = if target.is_exact { 0 } else { tolerance }
  room = target.distance - (target.closest else (target.distance - slack))
  Leeway { ideal, least: ideal - min(slack, room), most: ideal + slack }
}

pub fn Leeway.allows(self, amount: Int) -> Bool { @least <= amount <= @most }

// The corrections that the pairs from two classes would accept. Two classes may have a hundred
// million pairs, so it keeps only the amounts at which a pair's leeway starts or has just ended.
pub type Tally { changes: Map<Int, Served> }

// A number of pairs, and the sum of their ideal corrections.
data Served { count: Int = 0, ideals: Int = 0 }

pub fn Tally.new() -> Tally { Tally { changes: Map() } }

pub fn Tally.add(edit self, pair: Leeway) {
  @changes.get_or_insert(pair.least, Served {}).add(1, pair.ideal)
  @changes.get_or_insert(pair.most + 1, Served {}).add(-1, -pair.ideal)
}

// Returns the correction that leaves the fewest pairs needing an exception. It's 0 unless a
// correction would serve more pairs than none does.
pub fn Tally.shared_correction(self) -> Int {
  amounts = @changes.keys().sorted()
  var served = Served {}, best = Served {}, best_at = 0, uncorrected = 0
  for at, amount in amounts {
    change = @changes[amount]
    served.add(change.count, change.ideals)
    if amount <= 0 { uncorrected = served.count }
    if served.count > best.count { (best, best_at) = (served, at) }
  }

  if best.count <= uncorrected { return 0 }

  // Any amount before the next change serves the same pairs, so take the nearest to what they want.
  (best.ideals / best.count).clamp(amounts[best_at], amounts[best_at + 1] - 1)
}

fn Served.add(edit self, count: Int, ideals: Int) {
  @count += count
  @ideals += ideals
}
