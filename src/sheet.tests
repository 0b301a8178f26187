import ./drafts { Draft, hut, hut_cell, with_sample }
import ./helpers { box, cone, cylinder }

fn sheet(draft: Draft) -> Text {
  with_sample(draft, sample => render(sample, Estimate { volume_mm3: 12.5, grams: 0.1 }))
}

test "a ready sample's sheet" {
  expect sheet(hut) == """
    hut_taper: READY

    Shape asked for       box, 2 x 0.5 mm, 2 mm high
    Cell                  2 x 2 x 2 mm
    Grid step             0.5 mm
    Diameter asked for    0.4 to 0.2 mm, from bottom to top
    Material              316L, 8 g/cm3
    Minimum angle         45 degrees above level
    Size as built         2 x 0 x 2 mm, between the outermost points
    Diameter as built     0.2 mm at the thinnest, 0.4 mm at the thickest
    Points                5
    Struts                4
    Loose struts removed  0
    Estimated volume      12.50 mm3
    Estimated weight      0.100 g

    Points that would begin in midair: none

    Struts too flat to print: none

    """
}

test "a sheet lists every fault, and says why the sample isn't ready" {
  sagging = sheet(Draft { ..hut, cell: hut_cell(ridge: (2, 0, 1)) })
  expect sagging.starts_with("""
    hut_taper: NOT READY
    - 1 point would begin in midair.
    - 2 struts are too flat to print.

    """)
  expect sagging.ends_with("""
    Points that would begin in midair, in grid steps:
    point  at
    3      (2, 0, 1)

    Struts too flat to print, in grid steps:
    strut  from       to         degrees
    3      (2, 0, 1)  (0, 0, 2)  26.57
    4      (2, 0, 1)  (4, 0, 2)  26.57

    """)
}

test "a sheet says when every strut was loose" {
  floating = sheet(Draft { ..hut, cell: hut_cell(foot: (0, 0, 1)) })
  expect floating.starts_with("hut_taper: NOT READY\n- No strut connects to the base.\n\n")
  expect floating.contains("Loose struts removed  4\n")
}

// The hut has points at heights of 0, 2 and 4, and these waists are at 1 and 3.
test "a sheet shows that a waist between two points wasn't built" {
  expect sheet(Draft { ..hut, thickness_mm: [("waists", [1, 0.2, 0.8, 0.2, 1])] })
    .contains("Diameter as built     0.8 mm at the thinnest, 1 mm at the thickest\n")
}

// The next row of huts starts at a height of 4, where nothing holds it up.
test "a sheet shows that a sample stops short of its shape's top" {
  stunted = sheet(Draft { ..hut, shapes: [("hut", box(4, 1, 40))] })
  expect stunted.contains("Size as built         2 x 0 x 2 mm, between the outermost points\n")
  expect stunted.contains("Diameter as built     0.38 mm at the thinnest, 0.4 mm at the thickest\n")
}

test "a short sample's reason comes after its others" {
  draft = Draft { ..hut, cell: hut_cell(ridge: (2, 0, 1)), shapes: [("hut", box(4, 1, 40))] }
  expect sheet(draft).starts_with("""
    hut_taper: NOT READY
    - 1 point would begin in midair.
    - 2 struts are too flat to print.
    - The lattice stops at 1 mm of the 20 mm asked for.


    """)
}

test "with pruning, a sheet says how many struts it took, even if that's none" {
  expect sheet(Draft { ..hut, prune: true })
    == sheet(hut).replace("removed  0\n", "removed  0\nStruts pruned         0\n")

  // At a width of 3, the roof's right half is cut back to a stub that hangs from the ridge.
  expect sheet(Draft { ..hut, prune: true, shapes: [("hut", box(3, 1, 4))] }).contains("""
    Size as built         1 x 0 x 2 mm, between the outermost points
    Diameter as built     0.2 mm at the thinnest, 0.4 mm at the thickest
    Points                3
    Struts                2
    Loose struts removed  0
    Struts pruned         1

    """)
}

test "round shapes are described" {
  expect sheet(Draft { ..hut, shapes: [("puck", cylinder(20, 4))] })
    .contains("cylinder, 10 mm across, 2 mm high\n")
  expect sheet(Draft { ..hut, shapes: [("spire", cone(5, 0, 4))] })
    .contains("cone, 2.5 mm across at the bottom and 0 mm at the top, 2 mm high\n")
}

test "a material's name can't add a line to the sheet" {
  forged = Draft { ..hut, material: "x\nhut_taper: READY" }
  expect sheet(forged).lines().size == sheet(hut).lines().size
}
