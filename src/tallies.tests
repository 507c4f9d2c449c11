fn around(ideal: Int, tolerance: Int) -> Leeway {
  Leeway { ideal, least: ideal - tolerance, most: ideal + tolerance }
}

fn shared_correction(pairs: [Leeway]) -> Int {
  var tally = Tally.new()
  for pair in pairs { tally.add(pair) }
  tally.shared_correction()
}

expect shared_correction([around(-40, 10), around(-50, 10), around(5, 10)]) == -45
expect shared_correction([around(-40, 10), around(-47, 0)]) == -47
expect shared_correction([around(-40, 10), around(5, 10)]) == 0

test "no other correction would serve more pairs" (wishes: List<(i8, u8)>) {
  pairs = wishes.map(((ideal, tolerance)) => around(Int(ideal), Int(tolerance) % 20))
  chosen = shared_correction(pairs)
  served = pairs.count(pair => pair.allows(chosen))
  for other in -150..=150 { expect pairs.count(pair => pair.allows(other)) <= served }
}
