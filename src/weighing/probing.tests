import math { pi }

type Percent = Int where 80 <= it <= 100

test "the share of the draws that fall in a corner is found to within 0.4%" (
  on_line: Percent,
  radius: Percent,
) {
  (length, reach) = (F64(on_line) / 100.0, F64(radius) / 100.0)
  found = settled_mean(Int.max_value(), draw => {
    if draw.on_line < length and draw.in_cube.length() < reach { 1.0 } else { 0.0 }
  })

  expect (found / (length * pi * reach.powi(3) / 6.0) - 1.0).abs() <= 0.004
}

fn count_probes(budget: Int, probe: fn(Draw) -> F64) -> Int {
  var probes = 0
  _ = settled_mean(budget, draw => {
    probes += 1
    probe(draw)
  })

  probes
}

test "a mean that's steady takes one sweep" { expect count_probes(1_000_000, _ => 0.5) == 44_800 }

// No error is small beside a mean of 0.
test "a mean that never settles takes about as many probes as are allowed" {
  allowed = each(2000, 10_000, 1_000_000)
  expect allowed <= count_probes(allowed, draw => draw.in_cube.x - 0.5) <= allowed + allowed / 8
}
