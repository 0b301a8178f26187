// These tests run the real main on a simulated machine.
import server/scenarios {
  CommandResult, check_all_or_nothing, check_concurrent, main_host, read_file, read_file_bytes,
  run_command, start_command, write_file,
}
import vectors { vec3 }
import ./drafts {
  CellDraft, Draft, Number, PlateDraft, body_centered, body_centered_with_post, diamond, fine_draft,
  hut, hut_cell, hut_on_plate, large_plate, octet, one_strut,
}
import ./helpers { box, cone, cylinder }
import ./shape { Shape }
import ./tiling { Trim }
import ./inspection { inspect }
import ./model { Case, Expected, Family, PlateSettings, printable }

// The hut's roof is too flat for this printer.
const steep_hut = Draft { ..hut, min_angle_degrees: 50 }

// The machine starts with hut.json, which is ready, and steep.json, which isn't.
fn with_tool(scene: fn()) {
  (hut_source, steep_source) = (hut.source(), steep_hut.source())
  files: [(Str, [u8])] = [("hut.json", hut_source.bytes), ("steep.json", steep_source.bytes)]
  scenarios.run(main, autostart: false, files: files, scene)
}

test "a sample's points and struts are written" with scenarios {
  with_tool(() => {
    expect run_command("hut.json out") == CommandResult { stdout: "hut_taper: READY\n" }
    expect read_file("out/hut_taper/points.csv") == """
      id,x,y,z,x_mm,y_mm,z_mm,diameter_mm,in_midair
      1,0,0,0,0.000,0.000,0.000,0.400,no
      2,4,0,0,2.000,0.000,0.000,0.400,no
      3,0,0,2,0.000,0.000,1.000,0.300,no
      4,4,0,2,2.000,0.000,1.000,0.300,no
      5,2,0,4,1.000,0.000,2.000,0.200,no

      """
    expect read_file("out/hut_taper/struts.csv") == """
      id,from,to,angle_degrees,too_flat
      1,1,3,90.00,no
      2,2,4,90.00,no
      3,3,5,45.00,no
      4,4,5,45.00,no

      """
  })
}

test "a sample that isn't ready is still written, and the exit code is 1" with scenarios {
  with_tool(() => {
    expect run_command("steep.json out")
      == CommandResult { exit_code: 1, stdout: "hut_taper: NOT READY\n" }
    expect read_file("out/hut_taper/struts.csv") is some(csv) and csv.contains("3,3,5,45.00,yes")
    expect read_file("out/hut_taper/sheet.txt") is some(sheet)
      and sheet.starts_with("hut_taper: NOT READY\n")
  })
}

test "one sample in midair makes the exit code 1, wherever it is in the family" with scenarios {
  // At a width of 3, the roof's right half is cut back to a stub that hangs from the ridge.
  stubbed = each(0..3)
  shapes = List<(Text, Shape)>.filled_by(3, index => {
    ("s{index}", box(if index == stubbed { 3 } else { 4 }, 1, 4))
  })

  verdicts = List.filled_by(3, index => {
    "s{index}_taper: {if index == stubbed { "NOT READY" } else { "READY" }}\n"
  })

  with_tool(() => {
    expect run_design(Draft { ..hut, shapes })
      == CommandResult { exit_code: 1, stdout: verdicts.join("") }
    expect written("out/s{stubbed}_taper/sheet.txt").contains("- 1 point would begin in midair.\n")
  })
}

fn written(path: Str) -> Text { read_file(path) else panic("the file was written") }

// Runs the tool on a design, with the folder `out` for its output.
fn run_design(draft: Draft) -> CommandResult { run_source(draft.source()) }

fn run_source(source: Str) -> CommandResult {
  write_file("design.json", source)
  run_command("design.json out")
}

test "a stump isn't ready, and its files say so" with scenarios {
  posts = Draft {
    grid_mm: 0.5,
    cell: one_strut(10, end: (0, 0, 9)),
    shapes: [("tall", box(20, 20, 100)), ("low", box(20, 20, 10))],
    thickness_mm: [("even", [0.5]), ("taper", [0.8, 0.4])],
  }

  with_tool(() => {
    expect run_design(posts) == CommandResult {
      exit_code: 1,
      stdout: "tall_even: NOT READY\ntall_taper: NOT READY\nlow_even: READY\nlow_taper: READY\n",
    }

    expect written("out/tall_even/sheet.txt").starts_with(
      "tall_even: NOT READY\n- The lattice stops at 4.5 mm of the 50 mm asked for.\n\n"
    )
    expect written("out/tall_even/layer-10.svg").contains(">tall_even: NOT READY<")
    expect written("out/tall_even/struts.csv") == written("out/low_even/struts.csv")
  })
}

// The second row's post is loose. Trimming leaves it 1 or 2 steps high, so the top drops by 3 or 4.
test "a sample is short once its top has dropped by a whole cell" with scenarios {
  draft = Draft {
    cell: one_strut(4, end: (0, 0, 2)),
    shapes: [("five", box(4, 4, 5)), ("six", box(4, 4, 6))],
  }

  with_tool(() => {
    expect run_design(draft)
      == CommandResult { exit_code: 1, stdout: "five_t: READY\nsix_t: NOT READY\n" }
  })
}

test "a sample that only lies on the base isn't ready, even if nothing was loose" with scenarios {
  draft = Draft {
    cell: one_strut(4, end: (4, 0, 0)),
    shapes: [("thin", box(8, 8, 3)), ("cube", box(8, 8, 8))],
  }

  with_tool(() => {
    expect run_design(draft)
      == CommandResult { exit_code: 1, stdout: "thin_t: NOT READY\ncube_t: NOT READY\n" }
    expect written("out/thin_t/sheet.txt")
      .starts_with("thin_t: NOT READY\n- The lattice stops at 0 mm of the 3 mm asked for.\n\n")
  })
}

test "struts that cross between grid points are accepted, but can leave a stump" with scenarios {
  draft = Draft {
    cell: body_centered(5),
    shapes: [("sliver", box(4, 4, 15)), ("cube", box(15, 15, 15))],
  }

  with_tool(() => {
    expect run_design(draft)
      == CommandResult { exit_code: 1, stdout: "sliver_t: NOT READY\ncube_t: READY\n" }
  })
}

test "height that's lost to trimming doesn't make a sample short" with scenarios {
  draft = Draft {
    cell: body_centered(4),
    shapes: [("spire", cone(16, 0, 30)), ("odd", box(15, 15, 15))],
    trim: :drop,
  }

  with_tool(() => {
    expect run_design(draft) == CommandResult { stdout: "spire_t: READY\nodd_t: READY\n" }
  })
}

// Cutting leaves the puck and the funnel with stubs in midair.
fn round_family() -> Draft {
  fine_draft(body_centered(8), [
    ("cube", box(24, 24, 24)),
    ("puck", cylinder(40, 32)),
    ("funnel", cone(16, 40, 24)),
  ])
}

test "pruning makes round samples ready" with scenarios {
  draft = Draft {
    ..round_family(),
    thickness_mm: [("even", [0.8]), ("taper", [1.2, 0.6])],
    prune: true,
  }

  with_tool(() => {
    expect run_design(draft) == CommandResult {
      stdout: """
        cube_even: READY
        cube_taper: READY
        puck_even: READY
        puck_taper: READY
        funnel_even: READY
        funnel_taper: READY

        """,
    }

    expect written("out/cube_even/sheet.txt").contains("Struts pruned         0\n")
    puck = written("out/puck_even/sheet.txt")
    expect puck.contains("Struts                592\n")
      and puck.contains("Struts pruned         112\n")
  })
}

test "saying false to pruning is the same as saying nothing" with scenarios {
  with_tool(() => {
    outcome = run_design(Draft { ..round_family(), prune: false })
    expect outcome == CommandResult {
      exit_code: 1,
      stdout: "cube_even: READY\npuck_even: NOT READY\nfunnel_even: NOT READY\n",
    }

    write_file("plain.json", round_family().source())
    expect run_command("plain.json plain") == outcome
    for name in ["points.csv", "struts.csv", "sheet.txt", "layer-1.svg"] {
      expect written("out/puck_even/{name}") == written("plain/puck_even/{name}")
    }
  })
}

test "pruning takes four struts from a diamond cube, under either trim" with scenarios {
  draft = fine_draft(diamond(), [("cube", box(24, 24, 24)), ("odd", box(30, 30, 30))])
  with_tool(() => {
    expect run_design(Draft { ..draft, trim: each(Trim.all), prune: true })
      == CommandResult { stdout: "cube_even: READY\nodd_even: READY\n" }
    cube = written("out/cube_even/sheet.txt")
    expect cube.contains("Struts                428\n")
      and cube.contains("Struts pruned         4\n")
  })
}

test "a strut that's too flat isn't pruned for that" with scenarios {
  with_tool(() => {
    expect run_design(Draft { ..fine_draft(octet(), [("puck", cylinder(40, 32))]), prune: true })
      == CommandResult { exit_code: 1, stdout: "puck_even: NOT READY\n" }
    sheet = written("out/puck_even/sheet.txt")
    expect sheet.contains(" struts are too flat to print.\n") and sheet.contains("midair: none\n")
  })
}

test "a flat strut that's pruned with its tip doesn't hold a sample back" with scenarios {
  pegged = CellDraft {
    size: (4, 4, 4),
    points: [("foot", (1, 1, 0)), ("head", (1, 1, 4)), ("root", (1, 1, 2)), ("tip", (3, 1, 2))],
    struts: [("foot", "head"), ("root", "tip")],
  }

  with_tool(() => {
    expect run_design(Draft { ..fine_draft(pegged, [("pegs", box(8, 4, 8))]), prune: true })
      == CommandResult { stdout: "pegs_even: READY\n" }
  })
}

test "a text for prune writes nothing" with scenarios {
  source = Draft { ..round_family(), prune: true }.with_mistake(`"prune": true`, `"prune": "yes"`)
  with_tool(() => {
    expect run_source(source) == CommandResult {
      exit_code: 2,
      stderr: "lattice: design.json: \"prune\": must be true or false\n",
    }

    expect read_file("out/cube_even/points.csv") is none
  })
}

// Each row stands on a hook that hangs from the post below, so pruning leaves only the first post.
// That's 3 steps high, so the top drops by 3 or 4. Both are remnants, but only the second is short.
test "a sample that pruning lowers by a whole cell is short" with scenarios {
  hooked = CellDraft {
    size: (4, 4, 4),
    points: [("foot", (0, 0, 0)), ("head", (0, 0, 3)), ("hook", (1, 0, 2)), ("next", (0, 0, 4))],
    struts: [("foot", "head"), ("head", "hook"), ("hook", "next")],
  }

  draft = Draft {
    cell: hooked,
    shapes: [("six", box(3, 3, 6)), ("seven", box(3, 3, 7))],
    prune: true,
  }

  with_tool(() => {
    expect run_design(draft)
      == CommandResult { exit_code: 1, stdout: "six_t: NOT READY\nseven_t: NOT READY\n" }
    expect written("out/six_t/sheet.txt")
      .starts_with("six_t: NOT READY\n- Pruning took 3 of the 4 struts.\n\n")
    sheet = written("out/seven_t/sheet.txt")
    expect sheet.starts_with("""
      seven_t: NOT READY
      - The lattice stops at 3 mm of the 7 mm asked for.
      - Pruning took 4 of the 5 struts.


      """)
    expect sheet.contains("Loose struts removed  0\nStruts pruned         4\n")
  })
}

test "a funnel that's mostly pruned away isn't ready or placed, but is written" with scenarios {
  draft = fine_draft(body_centered_with_post((8, 8, 8)), [
    ("funnel", cone(8, 160, 24)),
    ("puck", cylinder(48, 24)),
  ])
  with_tool(() => {
    expect run_design(Draft { ..draft, prune: true, plate: large_plate }) == CommandResult {
      exit_code: 1,
      stdout: "funnel_even: NOT READY\npuck_even: READY on plate 1 at (0, 0) mm\n",
    }

    expect written("out/funnel_even/sheet.txt")
      .starts_with("funnel_even: NOT READY\n- Pruning took 2,848 of the 3,247 struts.\n\n")
    expect model.rows(written("out/funnel_even/struts.csv")).size == 399
    expect plate_files().join(" ") == "plate-1/map.svg plate-1/puck_even.stl"
  })
}

// The slab is one cell high, so it hasn't a cell's height to lose, and isn't short.
test "a slab that's pruned down to pegs isn't ready" with scenarios {
  reentrant = CellDraft {
    size: (8, 8, 12),
    points: [
      ("a", (0, 0, 0)),
      ("b", (0, 0, 4)),
      ("c", (8, 0, 4)),
      ("d", (4, 0, 2)),
      ("e", (4, 0, 10)),
      ("f", (0, 0, 8)),
      ("g", (8, 0, 8)),
      ("h", (0, 0, 12)),
    ],
    struts: [("a", "b"), ("b", "d"), ("c", "d"), ("d", "e"), ("e", "f"), ("e", "g"), ("g", "h")],
  }

  draft = fine_draft(reentrant, [("slab", box(32, 32, 12))])
  with_tool(() => {
    expect run_design(Draft { ..draft, min_angle_degrees: 25, prune: true, plate: large_plate })
      == CommandResult { exit_code: 1, stdout: "slab_even: NOT READY\n" }
    expect written("out/slab_even/sheet.txt")
      .starts_with("slab_even: NOT READY\n- Pruning took 120 of the 145 struts.\n\n")
  })
}

// A post in two pieces has three level pegs, and a loose strut beside it. The narrower box trims
// one peg off.
test "pruning may take exactly half, not counting what's trimmed or loose" with scenarios {
  pegged = CellDraft {
    size: (4, 4, 4),
    points: [
      ("foot", (1, 1, 0)),
      ("head", (1, 1, 4)),
      ("root", (1, 1, 2)),
      ("west", (0, 1, 2)),
      ("south", (1, 0, 2)),
      ("east", (3, 1, 2)),
      ("low", (0, 0, 1)),
      ("high", (0, 0, 3)),
    ],
    struts: [
      ("foot", "head"),
      ("root", "west"),
      ("root", "south"),
      ("root", "east"),
      ("low", "high"),
    ],
  }

  draft = fine_draft(pegged, [("half", box(1, 1, 4)), ("more", box(3, 1, 4))])
  with_tool(() => {
    expect run_design(Draft { ..draft, prune: true })
      == CommandResult { exit_code: 1, stdout: "half_even: READY\nmore_even: NOT READY\n" }
    expect written("out/half_even/sheet.txt").starts_with("half_even: READY\n\n")
    expect written("out/more_even/sheet.txt")
      .starts_with("more_even: NOT READY\n- Pruning took 3 of the 5 struts.\n\n")
  })
}

test "a whole family agrees with a plain model" (family: Family) with scenarios {
  if family.settings.bars().is_empty() { return }
  with_tool(() => {
    outcome = run_source(family.source())
    var verdicts = "", exit_code = 0
    for case in family.cases() {
      expected = Expected(case)
      expected.compare(
        written("out/{case.name}/points.csv"),
        written("out/{case.name}/struts.csv"),
        written("out/{case.name}/sheet.txt"),
      )

      expected.compare_estimate(written("out/{case.name}/sheet.txt"))
      for index in 0..case.layer_count() {
        expected.compare_drawing(index, written("out/{case.name}/layer-{index + 1}.svg"))
      }

      expect read_file("out/{case.name}/layer-{case.layer_count() + 1}.svg") is none
      verdicts.add("{expected.verdict()}\n")
      if not expected.is_ready() { exit_code = 1 }
    }

    expect outcome == CommandResult { exit_code, stdout: verdicts }
  })
}

// A post of 4 mm has a volume of pi d^2, or pi (D^2 + D d + d^2) / 3 if it tapers.
test "each sample's sheet has its own volume and weight" with scenarios {
  posts = Draft {
    cell: CellDraft { ..hut_cell(left: (0, 0, 4)), struts: [("foot", "left")] },
    shapes: [("one", box(1, 1, 4)), ("two", box(4, 1, 4))],
    thickness_mm: [("even", [2]), ("taper", [4, 2])],
  }

  with_tool(() => {
    expect run_design(posts).exit_code == 0
    for (name, volume, weight) in [
      ("one_even", "12.57", "0.101"),
      ("one_taper", "29.32", "0.235"),
      ("two_even", "25.13", "0.201"),
      ("two_taper", "58.64", "0.469"),
    ] {
      expect written("out/{name}/sheet.txt")
        .contains("Estimated volume      {volume} mm3\nEstimated weight      {weight} g\n")
    }
  })
}

test "the same design always gives the same files" with scenarios {
  with_tool(() => {
    // This hut is so large that any noise in its weight would show on the sheet.
    vast = Draft { ..hut, grid_mm: 500, thickness_mm: [("taper", [400, 200])] }
    write_file("vast.json", vast.source())
    expect run_command("vast.json first") == run_command("vast.json second")
    for name in ["points.csv", "struts.csv", "sheet.txt", "layer-1.svg"] {
      expect written("first/hut_taper/{name}") == written("second/hut_taper/{name}")
    }
  })
}

test "there's a drawing for each row of cells, or for each layer that's asked for" with scenarios {
  with_tool(() => {
    expect run_command("hut.json out").exit_code == 0
    expect read_file("out/hut_taper/layer-1.svg") is some(svg) and svg.contains("0.000 to 2.000 mm")
    expect read_file("out/hut_taper/layer-2.svg") is none

    tall = Draft { ..hut, shapes: [("hut", box(4, 1, 10))], layer_height: 1 }
    write_file("tall.json", tall.source())
    _ = run_command("tall.json tall")
    expect read_file("tall/hut_taper/layer-01.svg") is not none
    expect read_file("tall/hut_taper/layer-10.svg") is some(top)
      and top.contains("4.500 to 5.000 mm")
  })
}

test "a design that's missing or wrong writes nothing" with scenarios {
  with_tool(() => {
    expect run_command("x out")
      == CommandResult { exit_code: 2, stderr: "lattice: \"x\": no such file or folder\n" }
    write_file("bad.json", Draft { ..hut, min_angle_degrees: 91 }.source())
    expect run_command("bad.json out") == CommandResult {
      exit_code: 2,
      stderr: "lattice: bad.json: \"min_angle_degrees\": must be 0 to 90\n",
    }

    expect read_file("out/hut_taper/points.csv") is none
  })
}

test "a mistake in a family says which shape or thickness it's in" with scenarios {
  (original, mistake, complaint) = each(
    (`"height": 32`, `"height": 24.5`, `"shapes.puck.height, line 10": must be a whole number`),
    (
      "[0.8]",
      `[0.6], "fine": [0.5, 0.3004], "thick": [1]`,
      `"thickness_mm.fine[1], line 11": must have at most 3 digits after the point`,
    ),
  )
  with_tool(() => {
    expect run_source(round_family().with_mistake(original, mistake))
      == CommandResult { exit_code: 2, stderr: "lattice: design.json: {complaint}\n" }
  })
}

test "one shape that's too large stops the whole family" with scenarios {
  draft = Draft {
    cell: body_centered(8),
    shapes: [("cube", box(32, 32, 32)), ("slab", box(32_000, 32_000, 32))],
  }

  with_tool(() => {
    expect run_design(draft) == CommandResult {
      exit_code: 2,
      stderr: "lattice: design.json: \"shapes.slab\": is too large: "
        + "it counts as 256,000,000 struts, and the limit is 5,000,000\n",
    }

    expect read_file("out/cube_t/points.csv") is none
  })
}

test "a sample's name of over 250 characters is the design's mistake" with scenarios {
  shape = "a".repeat(each(300, 246))
  with_tool(() => {
    expect run_design(fine_draft(body_centered_with_post((8, 8, 8)), [(shape, box(8, 8, 8))]))
      == too_long("{shape}_even")
  })
}

test "a sample's name of 250 characters can be written, even on a plate" with scenarios {
  shape = "a".repeat(245)
  draft = fine_draft(body_centered_with_post((8, 8, 8)), [(shape, box(8, 8, 8))])
  with_tool(() => {
    expect run_design(Draft { ..draft, plate: large_plate })
      == CommandResult { stdout: "{shape}_even: READY on plate 1 at (0, 0) mm\n" }
    expect plate_files().join(" ") == "plate-1/{shape}_even.stl plate-1/map.svg"
  })
}

type NameSize = Int where 1 <= it <= 300

// The thickness's name is as generated, or else takes the sample's to the limit or just over it.
test "whatever its names' lengths, a family is written or is refused untouched" (
  shape_size: NameSize,
  generated: NameSize,
  has_plate: Bool,
) with scenarios {
  profile_size = each(generated, 249 - shape_size, 250 - shape_size)
  if profile_size < 1 { return }
  (shape, profile) = ("s".repeat(shape_size), "t".repeat(profile_size))
  name = "{shape}_{profile}"
  draft = Draft {
    ..hut,
    shapes: [(shape, box(4, 1, 4))],
    thickness_mm: [(profile, [0.4, 0.2])],
    plate: if has_plate { PlateDraft { size_mm: [9, 9, 9], gap_mm: 1 } } else { none },
  }

  with_tool(() => {
    outcome = run_design(draft)
    if name.size <= 250 {
      expect outcome.exit_code == 0 and written("out/{name}/sheet.txt").starts_with(name)
    } else {
      expect outcome == too_long(name)
      expect main_host().edit_disk(disk => disk.files.keys()).all(path => path.ends_with(".json"))
    }
  })
}

fn too_long(name: Str) -> CommandResult {
  CommandResult {
    exit_code: 2,
    stderr: "lattice: design.json: "
      + "a sample's name may have at most 250 characters, but {name} has {name.size}\n",
  }
}

// The puck is ready only if it's trimmed by dropping.
fn cube_and_puck(trim: Trim) -> Draft {
  Draft {
    grid_mm: 0.5,
    cell: body_centered(8),
    shapes: [("cube", box(24, 24, 24)), ("puck", cylinder(40, 32))],
    thickness_mm: [("even", [0.8]), ("barrel", [0.6, 1.2, 0.6])],
    trim,
  }
}

const small_plate = PlateDraft { size_mm: [60, 50, 40], gap_mm: 5 }

test "the first sample that doesn't fit stops the family, even if it isn't ready" with scenarios {
  (height, complaint) = each<(Number, Str)>(
    (17.199, "puck_barrel, which needs 22.4 x 22.4 x 17.2 mm"),
    (16, "puck_even, which needs 21.6 x 21.6 x 16.8 mm"),
  )
  plate = PlateDraft { size_mm: [60, 50, height], gap_mm: 5 }
  with_tool(() => {
    expect run_design(Draft { ..cube_and_puck(:cut), plate }) == CommandResult {
      exit_code: 2,
      stderr: "lattice: design.json: \"plate.size_mm\": "
        + "is too small for {complaint} with its margin\n",
    }

    expect read_file("out/cube_even/points.csv") is none
  })
}

test "samples are placed in rows, and only their sheets change" with scenarios {
  with_tool(() => {
    expect run_design(Draft { ..cube_and_puck(:drop), plate: small_plate }) == CommandResult {
      stdout: """
        cube_even: READY on plate 1 at (0, 0) mm
        cube_barrel: READY on plate 1 at (18.6, 0) mm
        puck_even: READY on plate 1 at (38, 0) mm
        puck_barrel: READY on plate 1 at (0, 26.6) mm

        """,
    }

    write_file("plain.json", cube_and_puck(:drop).source())
    expect run_command("plain.json plain").exit_code == 0
    expect written("out/cube_barrel/sheet.txt") == written("plain/cube_barrel/sheet.txt")
      .replace(" g\n", " g\nPlaced on             plate 1 at (18.6, 0) mm\n")
    for name in ["points.csv", "struts.csv", "layer-1.svg"] {
      expect written("out/cube_barrel/{name}") == written("plain/cube_barrel/{name}")
    }
  })
}

// The puck and the odd box have stubs in midair.
fn mixed_family() -> Draft {
  draft = fine_draft(body_centered(8), [
    ("puck", cylinder(40, 32)),
    ("cube", box(24, 24, 24)),
    ("odd", box(30, 30, 30)),
    ("bar", box(8, 16, 24)),
  ])
  Draft { ..draft, plate: small_plate }
}

test "a sample that isn't ready takes no room on a plate" with scenarios {
  with_tool(() => {
    expect run_design(mixed_family()) == CommandResult {
      exit_code: 1,
      stdout: """
        puck_even: NOT READY
        cube_even: READY on plate 1 at (0, 0) mm
        odd_even: NOT READY
        bar_even: READY on plate 1 at (18.6, 0) mm

        """,
    }

    expect not written("out/odd_even/sheet.txt").contains("Placed on")
  })
}

test "a sample that pruning makes ready is placed, with its shape's footprint" with scenarios {
  with_tool(() => {
    expect run_design(Draft { ..mixed_family(), prune: true }) == CommandResult {
      stdout: """
        puck_even: READY on plate 1 at (0, 0) mm
        cube_even: READY on plate 1 at (26.6, 0) mm
        odd_even: READY on plate 1 at (0, 26.6) mm
        bar_even: READY on plate 1 at (21.6, 26.6) mm

        """,
    }

    _ = inspect(
      read_file_bytes("out/plate-1/puck_even.stl") else panic("the file was written"),
      written("out/puck_even/points.csv"),
      written("out/puck_even/struts.csv"),
      origin: vec3(0.8, 0.8, 0.0),
    )
  })
}

// In floating point, 1.1 + 0.1 + 1.1 is more than 2.3.
test "samples can fill a plate exactly" with scenarios {
  draft = Draft {
    grid_mm: 0.1,
    cell: one_strut(1, end: (0, 0, 1)),
    shapes: ["a", "b", "c", "d", "e"].map(name => ("{name}", box(9, 9, 10))),
    thickness_mm: [("t", [0.1])],
    plate: PlateDraft { size_mm: [2.3, 2.3, 1.1], gap_mm: 0.1 },
  }

  with_tool(() => {
    expect run_design(draft) == CommandResult {
      stdout: """
        a_t: READY on plate 1 at (0, 0) mm
        b_t: READY on plate 1 at (1.2, 0) mm
        c_t: READY on plate 1 at (0, 1.2) mm
        d_t: READY on plate 1 at (1.2, 1.2) mm
        e_t: READY on plate 2 at (0, 0) mm

        """,
    }
  })
}

test "a sample too deep for its row starts a new plate, and none goes back" with scenarios {
  draft = Draft {
    cell: one_strut(2, end: (0, 0, 2)),
    shapes: [
      ("deep", box(4, 10, 4)),
      ("flat", box(10, 2, 4)),
      ("next", box(6, 4, 4)),
      ("long", box(2, 9, 4)),
      ("funnel", cone(4, 8, 4)),
      ("tiny", box(2, 2, 4)),
    ],
    plate: PlateDraft { size_mm: [20, 20, 10], gap_mm: 0 },
  }

  with_tool(() => {
    expect run_design(draft) == CommandResult {
      stdout: """
        deep_t: READY on plate 1 at (0, 0) mm
        flat_t: READY on plate 1 at (5, 0) mm
        next_t: READY on plate 1 at (0, 11) mm
        long_t: READY on plate 2 at (0, 0) mm
        funnel_t: READY on plate 2 at (3, 0) mm
        tiny_t: READY on plate 2 at (12, 0) mm

        """,
    }

    expect plate_files().join(" ")
      == "plate-1/deep_t.stl plate-1/flat_t.stl plate-1/map.svg plate-1/next_t.stl "
        + "plate-2/funnel_t.stl plate-2/long_t.stl plate-2/map.svg plate-2/tiny_t.stl"
  })
}

// The files that aren't in a sample's folder, sorted.
fn plate_files() -> List<Text> {
  paths = main_host().edit_disk(disk => disk.files.keys())
  inside = paths.filter(path => path.starts_with("out/")).map(path => "{path.trim_prefix("out/")}")
  inside.filter(path => not path.cut('/').0.contains("_")).sorted()
}

test "there are no plate files without a plate, or if nothing is ready" with scenarios {
  draft = each(hut, Draft { ..steep_hut, plate: small_plate })
  with_tool(() => {
    _ = run_design(draft)
    expect read_file("out/hut_taper/sheet.txt") is not none and plate_files().is_empty()
  })
}

// Where a status line says that a sample is. Its footprint's edges are in micrometers.
data Reported { plate: Text, left: Int, front: Int, right: Int, back: Int }

fn Reported.new(case: Case, position: Str) -> Reported {
  ["plate", plate, "at", x, y, "mm"] = position.words().list() else panic("it's a position")
  (left, front) = (micrometers(x[1..x.size - 1]), micrometers(y[..y.size - 1]))
  Reported { plate, left, front, right: left + case.room().0, back: front + case.room().1 }
}

fn micrometers(millimeters: Str) -> Int {
  (whole, fraction) = millimeters.cut('.')
  "{whole}{(fraction else "").pad_end(3, '0')}".to_int() else panic("it's a length")
}

// The STL file has all of the sample's solids, and they stay above its footprint.
fn check_metal(case: Case, at: Reported) {
  corners = inspect(
    read_file_bytes("out/plate-{at.plate}/{case.name}.stl") else panic("the file was written"),
    written("out/{case.name}/points.csv"),
    written("out/{case.name}/struts.csv"),
    origin: vec3(F64(at.left + case.margin()), F64(at.front + case.margin()), 0.0) / 1000.0,
  )
  for corner in corners {
    expect F64(at.left) <= corner.x * 1000.0 <= F64(at.right)
    expect F64(at.front) <= corner.y * 1000.0 <= F64(at.back)
    expect corner.z * 1000.0 <= F64(case.room().2)
  }
}

type Multiple = Int where 1 <= it <= 3

test "just the ready samples are on plates, whole, inside and a gap apart" (
  generated: Family,
  multiples: (Multiple, Multiple),
  gap: u16,
) with scenarios {
  family = printable(generated)
  var width = 1000, depth = 1000, height = 1000
  for case in family.cases() {
    width = min(max(width, case.room().0 * multiples.0), 1_000_000)
    depth = min(max(depth, case.room().1 * multiples.1), 1_000_000)
    height = max(height, case.room().2)
  }

  plate = PlateSettings { size: [width, depth, height], gap }
  with_tool(() => {
    lines = run_source(family.source(plate)).stdout
    var placed = List<Reported>(), files = Set<Text>()
    for index, case in family.cases() {
      (verdict, position) = lines.lines()[index].cut_text(" on ")
      expected = Expected(case)
      expect verdict == expected.verdict() and (position is not none) == expected.is_ready()
      sheet = written("out/{case.name}/sheet.txt")
      expect sheet.cut_text("Placed on").1.map(rest => rest.cut('\n').0.trim()) == position
      given = position else continue

      at = Reported(case, given)
      check_metal(case, at)
      expect at.left >= 0 and at.front >= 0 and at.right <= width and at.back <= depth
      for other in placed.filter(other => other.plate == at.plate) {
        expect other.right + gap <= at.left or other.back + gap <= at.front
      }

      expect written("out/plate-{at.plate}/map.svg").contains(" {case.name}: {given}<")
      files.extend(["plate-{at.plate}/map.svg", "plate-{at.plate}/{case.name}.stl"])
      placed.push(at)
    }

    expect plate_files() == files.keys().sorted()
    for at in placed {
      expect written("out/plate-{at.plate}/map.svg").count(") mm<")
        == placed.count(other => other.plate == at.plate)
    }
  })
}

test "a folder that's in use is left alone" with scenarios {
  with_tool(() => {
    write_file("out/results.txt", "crushed at 4 kN")
    expect run_command("hut.json out") == CommandResult {
      exit_code: 3,
      stderr: "lattice: can't write out: it already exists. Name a new or empty folder\n",
    }

    expect read_file("out/results.txt") == "crushed at 4 kN"
  })
}

test "a reader that closes its pipe ends the run quietly, whatever the verdict" with scenarios {
  with_tool(() => {
    process = start_command(each("hut.json out", "steep.json out"))
    process.close_output()
    expect process.wait_for_exit(10s) == 141 and process.stderr() == ""
    expect read_file("out/hut_taper/sheet.txt") is not none
  })
}

test "whatever fails, the family is written whole or not at all" with scenarios {
  with_tool(() => check_all_or_nothing("hut.json out"))
}

test "whatever fails, the plates are written along with the family or not at all" with scenarios {
  set_time_limit(120s)
  with_tool(() => {
    write_file("plate.json", hut_on_plate([9, 9, 9], gap_mm: 1).source())
    check_all_or_nothing("plate.json out")
  })
}

test "two runs into one folder never mix their files" with scenarios {
  with_tool(() => check_concurrent("hut.json out", "steep.json out", busy: ["in progress"]))
}

test "a damaged design is refused or built, and never crashes" (position: u16, new_byte: u8?)
    with scenarios {
  var source = hut.source().into_bytes()
  index = Int(position) % source.size
  if new_byte is some(byte) { source[index] = byte } else { source.truncate(index) }
  with_tool(() => {
    write_file("damaged.json", source)
    outcome = run_command("damaged.json out")
    expect outcome.exit_code <= 2 and (outcome.exit_code == 2) == outcome.stdout.is_empty()
  })
}
