// What pruning takes, and what that does to a verdict.
import server/scenarios { CommandResult, run_command, write_file }
import ../drafts {
  CellDraft, Draft, PlateDraft, body_centered_with_post, diamond, fine_draft, hut, large_plate,
  octet, round_family,
}
import ../helpers { box, cone, cylinder }
import ../main { plate_files, run_design, with_tool, written }
import ../model { rows }
import ../tiling { Trim }

test "pruning makes round samples ready" with scenarios {
  draft = Draft {
    ..round_family(),
    thickness_mm: [("even", [0.8]), ("taper", [1.2, 0.6])],
    prune: true,
  }

  with_tool(() => {
    expect run_design(draft) == CommandResult {
      stdout: """
        cube_even: READY
        cube_taper: READY
        puck_even: READY
        puck_taper: READY
        funnel_even: READY
        funnel_taper: READY

        """,
    }

    expect written("out/cube_even/sheet.txt").contains("Struts pruned         0\n")
    puck = written("out/puck_even/sheet.txt")
    expect puck.contains("Struts                592\n")
      and puck.contains("Struts pruned         112\n")
  })
}

test "saying false to pruning is the same as saying nothing" with scenarios {
  with_tool(() => {
    outcome = run_design(Draft { ..round_family(), prune: false })
    expect outcome == CommandResult {
      exit_code: 1,
      stdout: "cube_even: READY\npuck_even: NOT READY\nfunnel_even: NOT READY\n",
    }

    write_file("plain.json", round_family().source())
    expect run_command("plain.json plain") == outcome
    for name in ["points.csv", "struts.csv", "sheet.txt", "layer-1.svg"] {
      expect written("out/puck_even/{name}") == written("plain/puck_even/{name}")
    }
  })
}

test "pruning takes four struts from a diamond cube, under either trim" with scenarios {
  draft = fine_draft(diamond(), [("cube", box(24, 24, 24)), ("odd", box(30, 30, 30))])
  with_tool(() => {
    expect run_design(Draft { ..draft, trim: each(Trim.all), prune: true })
      == CommandResult { stdout: "cube_even: READY\nodd_even: READY\n" }
    cube = written("out/cube_even/sheet.txt")
    expect cube.contains("Struts                428\n")
      and cube.contains("Struts pruned         4\n")
  })
}

test "a strut that's too flat isn't pruned for that" with scenarios {
  with_tool(() => {
    expect run_design(Draft { ..fine_draft(octet(), [("puck", cylinder(40, 32))]), prune: true })
      == CommandResult { exit_code: 1, stdout: "puck_even: NOT READY\n" }
    sheet = written("out/puck_even/sheet.txt")
    expect sheet.contains(" struts are too flat to print.\n") and sheet.contains("midair: none\n")
  })
}

test "a flat strut that's pruned with its tip doesn't hold a sample back" with scenarios {
  pegged = CellDraft {
    size: (4, 4, 4),
    points: [("foot", (1, 1, 0)), ("head", (1, 1, 4)), ("root", (1, 1, 2)), ("tip", (3, 1, 2))],
    struts: [("foot", "head"), ("root", "tip")],
  }

  with_tool(() => {
    expect run_design(Draft { ..fine_draft(pegged, [("pegs", box(8, 4, 8))]), prune: true })
      == CommandResult { stdout: "pegs_even: READY\n" }
  })
}

// Each row stands on a hook that hangs from the post below, so pruning leaves only the first post.
// That's 3 steps high, so the top drops by 3 or 4. Both are remnants, but only the second is short.
test "a sample that pruning lowers by a whole cell is short" with scenarios {
  hooked = CellDraft {
    size: (4, 4, 4),
    points: [("foot", (0, 0, 0)), ("head", (0, 0, 3)), ("hook", (1, 0, 2)), ("next", (0, 0, 4))],
    struts: [("foot", "head"), ("head", "hook"), ("hook", "next")],
  }

  draft = Draft {
    cell: hooked,
    shapes: [("six", box(3, 3, 6)), ("seven", box(3, 3, 7))],
    prune: true,
  }

  with_tool(() => {
    expect run_design(draft)
      == CommandResult { exit_code: 1, stdout: "six_t: NOT READY\nseven_t: NOT READY\n" }
    expect written("out/six_t/sheet.txt")
      .starts_with("six_t: NOT READY\n- Pruning took 3 of the 4 struts.\n\n")
    sheet = written("out/seven_t/sheet.txt")
    expect sheet.starts_with("""
      seven_t: NOT READY
      - The lattice stops at 3 mm of the 7 mm asked for.
      - Pruning took 4 of the 5 struts.


      """)
    expect sheet.contains("Loose struts removed  0\nStruts pruned         4\n")
  })
}

test "a funnel that's mostly pruned away isn't ready or placed, but is written" with scenarios {
  draft = fine_draft(body_centered_with_post((8, 8, 8)), [
    ("funnel", cone(8, 160, 24)),
    ("puck", cylinder(48, 24)),
  ])
  with_tool(() => {
    expect run_design(Draft { ..draft, prune: true, plate: large_plate }) == CommandResult {
      exit_code: 1,
      stdout: "funnel_even: NOT READY\npuck_even: READY on plate 1 at (0, 0) mm\n",
    }

    expect written("out/funnel_even/sheet.txt")
      .starts_with("funnel_even: NOT READY\n- Pruning took 2,848 of the 3,247 struts.\n\n")
    expect rows(written("out/funnel_even/struts.csv")).size == 399
    expect plate_files().join(" ") == "plate-1/map.svg plate-1/puck_even.stl"
  })
}

// The slab is one cell high, so it hasn't a cell's height to lose, and isn't short.
test "a slab that's pruned down to pegs isn't ready" with scenarios {
  reentrant = CellDraft {
    size: (8, 8, 12),
    points: [
      ("a", (0, 0, 0)),
      ("b", (0, 0, 4)),
      ("c", (8, 0, 4)),
      ("d", (4, 0, 2)),
      ("e", (4, 0, 10)),
      ("f", (0, 0, 8)),
      ("g", (8, 0, 8)),
      ("h", (0, 0, 12)),
    ],
    struts: [("a", "b"), ("b", "d"), ("c", "d"), ("d", "e"), ("e", "f"), ("e", "g"), ("g", "h")],
  }

  draft = fine_draft(reentrant, [("slab", box(32, 32, 12))])
  with_tool(() => {
    expect run_design(Draft { ..draft, min_angle_degrees: 25, prune: true, plate: large_plate })
      == CommandResult { exit_code: 1, stdout: "slab_even: NOT READY\n" }
    expect written("out/slab_even/sheet.txt")
      .starts_with("slab_even: NOT READY\n- Pruning took 120 of the 145 struts.\n\n")
  })
}

// A post in two pieces has three level pegs, and a loose strut beside it. The narrower box trims
// one peg off.
test "pruning may take exactly half, not counting what's trimmed or loose" with scenarios {
  pegged = CellDraft {
    size: (4, 4, 4),
    points: [
      ("foot", (1, 1, 0)),
      ("head", (1, 1, 4)),
      ("root", (1, 1, 2)),
      ("west", (0, 1, 2)),
      ("south", (1, 0, 2)),
      ("east", (3, 1, 2)),
      ("low", (0, 0, 1)),
      ("high", (0, 0, 3)),
    ],
    struts: [
      ("foot", "head"),
      ("root", "west"),
      ("root", "south"),
      ("root", "east"),
      ("low", "high"),
    ],
  }

  draft = fine_draft(pegged, [("half", box(1, 1, 4)), ("more", box(3, 1, 4))])
  with_tool(() => {
    expect run_design(Draft { ..draft, prune: true })
      == CommandResult { exit_code: 1, stdout: "half_even: READY\nmore_even: NOT READY\n" }
    expect written("out/half_even/sheet.txt").starts_with("half_even: READY\n\n")
    expect written("out/more_even/sheet.txt")
      .starts_with("more_even: NOT READY\n- Pruning took 3 of the 5 struts.\n\n")
  })
}

test "a sample with only loose struts isn't ready or placed, and isn't a remnant" with scenarios {
  draft = Draft {
    ..hut,
    cell: CellDraft {
      size: (4, 4, 4),
      points: [("low", (1, 1, 1)), ("high", (1, 1, 3))],
      struts: [("low", "high")],
    },
    shapes: [("cloud", box(8, 8, 8))],
    prune: true,
    plate: PlateDraft { size_mm: [50, 50, 50], gap_mm: 2 },
  }

  with_tool(() => {
    expect run_design(draft) == CommandResult { exit_code: 1, stdout: "cloud_taper: NOT READY\n" }
    expect written("out/cloud_taper/sheet.txt")
      .starts_with("cloud_taper: NOT READY\n- No strut connects to the base.\n\n")
    expect plate_files().is_empty()
  })
}
