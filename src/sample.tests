import ./design
import ./model { BlockShape, Diameters, Expected, Family, Settings }
import ./sheet
import ./tables
import ./weight { Estimate }

// end_to_end/files.tests compares whole families. This skips the disk and the weight, to try far
// more designs.
test "the files agree with a plain model" (
  settings: Settings,
  shape: BlockShape,
  diameters: Diameters,
) {
  if settings.bars().is_empty() { return }
  family = Family { settings, shapes: [shape], profiles: [diameters] }
  for_each_sample(design.parse(family.source()), sample => {
    Expected(family.cases()[0]).compare(
      tables.points_csv(sample),
      tables.struts_csv(sample),
      sheet.render(sample, Estimate { volume_mm3: 0.0, grams: 0.0 }),
    )
  })
}
