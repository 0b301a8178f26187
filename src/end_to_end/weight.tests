// The volume and weight on a sample's sheet.
import server/scenarios { run_command, write_file }
import ../drafts { CellDraft, Draft, hut, hut_cell }
import ../helpers { box }
import ../main { run_design, with_tool, written }

// A post of 4 mm has a volume of pi d^2, or pi (D^2 + D d + d^2) / 3 if it tapers.
test "each sample's sheet has its own volume and weight" with scenarios {
  posts = Draft {
    cell: CellDraft { ..hut_cell(left: (0, 0, 4)), struts: [("foot", "left")] },
    shapes: [("one", box(1, 1, 4)), ("two", box(4, 1, 4))],
    thickness_mm: [("even", [2]), ("taper", [4, 2])],
  }

  with_tool(() => {
    expect run_design(posts).exit_code == 0
    for (name, volume, weight) in [
      ("one_even", "12.57", "0.101"),
      ("one_taper", "29.32", "0.235"),
      ("two_even", "25.13", "0.201"),
      ("two_taper", "58.64", "0.469"),
    ] {
      expect written("out/{name}/sheet.txt")
        .contains("Estimated volume      {volume} mm3\nEstimated weight      {weight} g\n")
    }
  })
}

test "the same design always gives the same files" with scenarios {
  with_tool(() => {
    // This hut is so large that any noise in its weight would show on the sheet.
    vast = Draft { ..hut, grid_mm: 500, thickness_mm: [("taper", [400, 200])] }
    write_file("vast.json", vast.source())
    expect run_command("vast.json first") == run_command("vast.json second")
    for name in ["points.csv", "struts.csv", "sheet.txt", "layer-1.svg"] {
      expect written("first/hut_taper/{name}") == written("second/hut_taper/{name}")
    }
  })
}
