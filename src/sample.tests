import ./design
import ./model { Bar, Case, Spot, connected_to_base, is_in_midair }
import ./sheet
import ./tables
import ./weight { Estimate }

fn rows(csv: Str) -> List<List<Text>> {
  csv.lines()[1..].map(line => line.split(',').map(cell => "{cell}"))
}

fn number(cell: Str) -> Int { cell.to_int() else panic("a whole number") }

// Whether the text is the exact value, rounded to that many places.
fn is_rounded(text: Str, exact: F64, places: Int) -> Bool {
  text.cut('.').1?.size == places
    and text.to_float() is some(written)
    and (written - exact).abs() * 10.0.powi(places) <= 0.500_001
}

test "the files agree with a plain model" (case: Case) {
  if case.bars().is_empty() { return }
  trimmed = case.trimmed_bars()
  bars = connected_to_base(trimmed)
  spots = Set.of(bars.flat_map(((a, b)) => [a, b])).keys().sorted()
  midair = spots.count(spot => is_in_midair(spot, bars))
  flat = bars.count(bar => case.is_too_flat(bar))

  for_each_sample(design.parse(case.source()), sample => {
    var written = Map<Text, Spot>()
    for row in rows(tables.points_csv(sample)) {
      spot = (number(row[1]), number(row[2]), number(row[3]))
      expect not written.has(row[0]) and (row[8] == "yes") == is_in_midair(spot, bars)
      expect row[4..7] == [spot.0, spot.1, spot.2].map(steps => case.millimeters(steps))
      expect is_rounded(row[7], case.diameter(spot), places: 3)
      written[row[0]] = spot
    }

    expect written.values().sorted() == spots
    var written_bars = List<Bar>()
    for row in rows(tables.struts_csv(sample)) {
      (a, b) = (written[row[1]], written[row[2]])
      expect is_rounded(row[3], model.degrees((a, b)), places: 2)
      expect (row[4] == "yes") == case.is_too_flat((a, b))
      written_bars.push(if a < b { (a, b) } else { (b, a) })
    }

    expect written_bars.sorted() == bars
    expect sample.block.loose_struts_removed == trimmed.size - bars.size

    lines = sheet.render(sample, Estimate { volume_mm3: 0.0, grams: 0.0 }).lines()
    is_ready = not bars.is_empty() and midair == 0 and flat == 0
    expect lines[0] == if is_ready { "s_t: READY" } else { "s_t: NOT READY" }
    expect lines.count(line => line.count("(") == 1) == midair
    expect lines.count(line => line.count("(") == 2) == flat
  })
}
