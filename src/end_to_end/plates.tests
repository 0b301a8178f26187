// Where samples are placed, and what goes in the folder of each plate.
import vectors { vec3 }
import server/scenarios { CommandResult, read_file, read_file_bytes, run_command, write_file }
import ../drafts {
  Draft, Number, PlateDraft, body_centered, fine_draft, hut, one_strut, small_plate, steep_hut,
}
import ../helpers { box, cone, cylinder }
import ../inspection { inspect }
import ../main { plate_files, run_design, with_tool, written }
import ../tiling { Trim }

// The puck is ready only if it's trimmed by dropping.
fn cube_and_puck(trim: Trim) -> Draft {
  Draft {
    grid_mm: 0.5,
    cell: body_centered(8),
    shapes: [("cube", box(24, 24, 24)), ("puck", cylinder(40, 32))],
    thickness_mm: [("even", [0.8]), ("barrel", [0.6, 1.2, 0.6])],
    trim,
  }
}

// The puck and the odd box have stubs in midair.
fn mixed_family() -> Draft {
  draft = fine_draft(body_centered(8), [
    ("puck", cylinder(40, 32)),
    ("cube", box(24, 24, 24)),
    ("odd", box(30, 30, 30)),
    ("bar", box(8, 16, 24)),
  ])
  Draft { ..draft, plate: small_plate }
}

test "the first sample that doesn't fit stops the family, even if it isn't ready" with scenarios {
  (height, complaint) = each<(Number, Str)>(
    (17.199, "puck_barrel, which needs 22.4 x 22.4 x 17.2 mm"),
    (16, "puck_even, which needs 21.6 x 21.6 x 16.8 mm"),
  )
  plate = PlateDraft { size_mm: [60, 50, height], gap_mm: 5 }
  with_tool(() => {
    expect run_design(Draft { ..cube_and_puck(:cut), plate }) == CommandResult {
      exit_code: 2,
      stderr: "lattice: design.json: \"plate.size_mm\": "
        + "is too small for {complaint} with its margin\n",
    }

    expect read_file("out/cube_even/points.csv") is none
  })
}

test "samples are placed in rows, and only their sheets change" with scenarios {
  with_tool(() => {
    expect run_design(Draft { ..cube_and_puck(:drop), plate: small_plate }) == CommandResult {
      stdout: """
        cube_even: READY on plate 1 at (0, 0) mm
        cube_barrel: READY on plate 1 at (18.6, 0) mm
        puck_even: READY on plate 1 at (38, 0) mm
        puck_barrel: READY on plate 1 at (0, 26.6) mm

        """,
    }

    write_file("plain.json", cube_and_puck(:drop).source())
    expect run_command("plain.json plain").exit_code == 0
    expect written("out/cube_barrel/sheet.txt") == written("plain/cube_barrel/sheet.txt")
      .replace(" g\n", " g\nPlaced on             plate 1 at (18.6, 0) mm\n")
    for name in ["points.csv", "struts.csv", "layer-1.svg"] {
      expect written("out/cube_barrel/{name}") == written("plain/cube_barrel/{name}")
    }
  })
}

test "a sample that isn't ready takes no room on a plate" with scenarios {
  with_tool(() => {
    expect run_design(mixed_family()) == CommandResult {
      exit_code: 1,
      stdout: """
        puck_even: NOT READY
        cube_even: READY on plate 1 at (0, 0) mm
        odd_even: NOT READY
        bar_even: READY on plate 1 at (18.6, 0) mm

        """,
    }

    expect not written("out/odd_even/sheet.txt").contains("Placed on")
  })
}

test "a sample that pruning makes ready is placed, with its shape's footprint" with scenarios {
  with_tool(() => {
    expect run_design(Draft { ..mixed_family(), prune: true }) == CommandResult {
      stdout: """
        puck_even: READY on plate 1 at (0, 0) mm
        cube_even: READY on plate 1 at (26.6, 0) mm
        odd_even: READY on plate 1 at (0, 26.6) mm
        bar_even: READY on plate 1 at (21.6, 26.6) mm

        """,
    }

    _ = inspect(
      read_file_bytes("out/plate-1/puck_even.stl") else panic("the file was written"),
      written("out/puck_even/points.csv"),
      written("out/puck_even/struts.csv"),
      origin: vec3(0.8, 0.8, 0.0),
    )
  })
}

// In floating point, 1.1 + 0.1 + 1.1 is more than 2.3.
test "samples can fill a plate exactly" with scenarios {
  draft = Draft {
    grid_mm: 0.1,
    cell: one_strut(1, end: (0, 0, 1)),
    shapes: ["a", "b", "c", "d", "e"].map(name => ("{name}", box(9, 9, 10))),
    thickness_mm: [("t", [0.1])],
    plate: PlateDraft { size_mm: [2.3, 2.3, 1.1], gap_mm: 0.1 },
  }

  with_tool(() => {
    expect run_design(draft) == CommandResult {
      stdout: """
        a_t: READY on plate 1 at (0, 0) mm
        b_t: READY on plate 1 at (1.2, 0) mm
        c_t: READY on plate 1 at (0, 1.2) mm
        d_t: READY on plate 1 at (1.2, 1.2) mm
        e_t: READY on plate 2 at (0, 0) mm

        """,
    }
  })
}

test "a sample too deep for its row starts a new plate, and none goes back" with scenarios {
  draft = Draft {
    cell: one_strut(2, end: (0, 0, 2)),
    shapes: [
      ("deep", box(4, 10, 4)),
      ("flat", box(10, 2, 4)),
      ("next", box(6, 4, 4)),
      ("long", box(2, 9, 4)),
      ("funnel", cone(4, 8, 4)),
      ("tiny", box(2, 2, 4)),
    ],
    plate: PlateDraft { size_mm: [20, 20, 10], gap_mm: 0 },
  }

  with_tool(() => {
    expect run_design(draft) == CommandResult {
      stdout: """
        deep_t: READY on plate 1 at (0, 0) mm
        flat_t: READY on plate 1 at (5, 0) mm
        next_t: READY on plate 1 at (0, 11) mm
        long_t: READY on plate 2 at (0, 0) mm
        funnel_t: READY on plate 2 at (3, 0) mm
        tiny_t: READY on plate 2 at (12, 0) mm

        """,
    }

    expect plate_files().join(" ")
      == "plate-1/deep_t.stl plate-1/flat_t.stl plate-1/map.svg plate-1/next_t.stl "
        + "plate-2/funnel_t.stl plate-2/long_t.stl plate-2/map.svg plate-2/tiny_t.stl"
  })
}

test "there are no plate files without a plate, or if nothing is ready" with scenarios {
  draft = each(hut, Draft { ..steep_hut, plate: small_plate })
  with_tool(() => {
    _ = run_design(draft)
    expect read_file("out/hut_taper/sheet.txt") is not none and plate_files().is_empty()
  })
}
