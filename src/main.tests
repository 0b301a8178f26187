// These tests run the real main on a simulated machine.
import server/scenarios {
  CommandResult, check_all_or_nothing, check_concurrent, main_host, read_file, read_file_bytes,
  run_command, start_command, write_file,
}
import vectors { vec3 }
import ./helpers {
  body_centered_json, box_json, cylinder_json, diamond_json, hut_design, octet_json, on_plate,
  one_strut_json, posted_json, steel_design, with_prune,
}
import ./inspection { inspect }
import ./model { Case, Expected, Family, printable, thousandths }

fn with_tool(scene: fn()) {
  steep = hut_design.replace("45", "50")
  files: [(Str, [u8])] = [("hut.json", hut_design.bytes), ("steep.json", steep.bytes)]
  scenarios.run(main, autostart: false, files: files, scene)
}

test "a sample's points and struts are written" with scenarios {
  with_tool(() => {
    expect run_command("hut.json out") == CommandResult { stdout: "hut_taper: READY\n" }
    expect read_file("out/hut_taper/points.csv") == """
      id,x,y,z,x_mm,y_mm,z_mm,diameter_mm,in_midair
      1,0,0,0,0.000,0.000,0.000,0.400,no
      2,4,0,0,2.000,0.000,0.000,0.400,no
      3,0,0,2,0.000,0.000,1.000,0.300,no
      4,4,0,2,2.000,0.000,1.000,0.300,no
      5,2,0,4,1.000,0.000,2.000,0.200,no

      """
    expect read_file("out/hut_taper/struts.csv") == """
      id,from,to,angle_degrees,too_flat
      1,1,3,90.00,no
      2,2,4,90.00,no
      3,3,5,45.00,no
      4,4,5,45.00,no

      """
  })
}

test "a sample that isn't ready is still written, and the exit code is 1" with scenarios {
  with_tool(() => {
    expect run_command("steep.json out")
      == CommandResult { exit_code: 1, stdout: "hut_taper: NOT READY\n" }
    expect read_file("out/hut_taper/struts.csv") is some(csv) and csv.contains("3,3,5,45.00,yes")
    expect read_file("out/hut_taper/sheet.txt") is some(sheet)
      and sheet.starts_with("hut_taper: NOT READY\n")
  })
}

test "one sample in midair makes the exit code 1, wherever it is in the family" with scenarios {
  // At a width of 3, the roof's right half is cut back to a stub that hangs from the ridge.
  stubbed = each(0..3)
  shapes = List.filled_by(3, index => {
    width = if index == stubbed { 3 } else { 4 }
    "\"s{index}\": \{\"type\": \"box\", \"width\": {width}, \"depth\": 1, \"height\": 4}"
  })

  verdicts = List.filled_by(3, index => {
    "s{index}_taper: {if index == stubbed { "NOT READY" } else { "READY" }}\n"
  })

  hut = `"hut": {"type": "box", "width": 4, "depth": 1, "height": 4}`
  with_tool(() => {
    write_file("three.json", hut_design.replace(hut, shapes.join(", ")))
    expect run_command("three.json out")
      == CommandResult { exit_code: 1, stdout: verdicts.join("") }
    expect written("out/s{stubbed}_taper/sheet.txt").contains("- 1 point would begin in midair.\n")
  })
}

fn written(path: Str) -> Text { read_file(path) else panic("the file was written") }

fn run_design(source: Str) -> CommandResult {
  write_file("design.json", source)
  run_command("design.json out")
}

test "a stump isn't ready, and its files say so" with scenarios {
  shapes = [box_json("tall", 20, 20, 100), box_json("low", 20, 20, 10)]
  posts = steel_design(one_strut_json(10, (0, 0, 9)), shapes)
    .replace(`"grid_mm": 1`, `"grid_mm": 0.5`)
    .replace(`"t": [0.5]`, `"even": [0.5], "taper": [0.8, 0.4]`)
  with_tool(() => {
    expect run_design(posts) == CommandResult {
      exit_code: 1,
      stdout: "tall_even: NOT READY\ntall_taper: NOT READY\nlow_even: READY\nlow_taper: READY\n",
    }

    expect written("out/tall_even/sheet.txt").starts_with(
      "tall_even: NOT READY\n- The lattice stops at 4.5 mm of the 50 mm asked for.\n\n"
    )
    expect written("out/tall_even/layer-10.svg").contains(">tall_even: NOT READY<")
    expect written("out/tall_even/struts.csv") == written("out/low_even/struts.csv")
  })
}

// The second row's post is loose. Trimming leaves it 1 or 2 steps high, so the top drops by 3 or 4.
test "a sample is short once its top has dropped by a whole cell" with scenarios {
  shapes = [box_json("five", 4, 4, 5), box_json("six", 4, 4, 6)]
  with_tool(() => {
    expect run_design(steel_design(one_strut_json(4, (0, 0, 2)), shapes))
      == CommandResult { exit_code: 1, stdout: "five_t: READY\nsix_t: NOT READY\n" }
  })
}

test "a sample that only lies on the base isn't ready, even if nothing was loose" with scenarios {
  shapes = [box_json("thin", 8, 8, 3), box_json("cube", 8, 8, 8)]
  with_tool(() => {
    expect run_design(steel_design(one_strut_json(4, (4, 0, 0)), shapes))
      == CommandResult { exit_code: 1, stdout: "thin_t: NOT READY\ncube_t: NOT READY\n" }
    expect written("out/thin_t/sheet.txt")
      .starts_with("thin_t: NOT READY\n- The lattice stops at 0 mm of the 3 mm asked for.\n\n")
  })
}

test "struts that cross between grid points are accepted, but can leave a stump" with scenarios {
  shapes = [box_json("sliver", 4, 4, 15), box_json("cube", 15, 15, 15)]
  with_tool(() => {
    expect run_design(steel_design(body_centered_json(5), shapes))
      == CommandResult { exit_code: 1, stdout: "sliver_t: NOT READY\ncube_t: READY\n" }
  })
}

test "height that's lost to trimming doesn't make a sample short" with scenarios {
  spire: Text = `"spire": {"type": "cone", "bottom_diameter": 16, "top_diameter": 0, "height": 30}`
  shapes = [spire, box_json("odd", 15, 15, 15)]
  with_tool(() => {
    expect run_design(steel_design(body_centered_json(4), shapes, trim: "drop"))
      == CommandResult { stdout: "spire_t: READY\nodd_t: READY\n" }
  })
}

// A design on a 0.5 mm grid, with struts of 0.8 mm.
fn fine_design(cell: Str, shapes: [Text], trim: Str = "cut") -> Text {
  steel_design(cell, shapes, trim)
    .replace(`"grid_mm": 1`, `"grid_mm": 0.5`)
    .replace(`"t": [0.5]`, `"even": [0.8]`)
}

fn round_family() -> Text {
  funnel: Text =
    `"funnel": {"type": "cone", "bottom_diameter": 16, "top_diameter": 40, "height": 24}`
  fine_design(body_centered_json(8), [
    box_json("cube", 24, 24, 24),
    cylinder_json("puck", 40, 32),
    funnel,
  ])
}

test "pruning makes round samples ready" with scenarios {
  with_tool(() => {
    source = round_family().replace("[0.8]", `[0.8], "taper": [1.2, 0.6]`)
    expect run_design(with_prune(source)) == CommandResult {
      stdout: """
        cube_even: READY
        cube_taper: READY
        puck_even: READY
        puck_taper: READY
        funnel_even: READY
        funnel_taper: READY

        """,
    }

    expect written("out/cube_even/sheet.txt").contains("Struts pruned         0\n")
    puck = written("out/puck_even/sheet.txt")
    expect puck.contains("Struts                592\n")
      and puck.contains("Struts pruned         112\n")
  })
}

test "saying false to pruning is the same as saying nothing" with scenarios {
  with_tool(() => {
    outcome = run_design(with_prune(round_family(), "false"))
    expect outcome == CommandResult {
      exit_code: 1,
      stdout: "cube_even: READY\npuck_even: NOT READY\nfunnel_even: NOT READY\n",
    }

    write_file("plain.json", round_family())
    expect run_command("plain.json plain") == outcome
    for name in ["points.csv", "struts.csv", "sheet.txt", "layer-1.svg"] {
      expect written("out/puck_even/{name}") == written("plain/puck_even/{name}")
    }
  })
}

test "pruning takes four struts from a diamond cube, under either trim" with scenarios {
  shapes = [box_json("cube", 24, 24, 24), box_json("odd", 30, 30, 30)]
  source = fine_design(diamond_json(), shapes, trim: each("cut", "drop"))
  with_tool(() => {
    expect run_design(with_prune(source))
      == CommandResult { stdout: "cube_even: READY\nodd_even: READY\n" }
    cube = written("out/cube_even/sheet.txt")
    expect cube.contains("Struts                428\n")
      and cube.contains("Struts pruned         4\n")
  })
}

test "a strut that's too flat isn't pruned for that" with scenarios {
  with_tool(() => {
    expect run_design(with_prune(fine_design(octet_json(), [cylinder_json("puck", 40, 32)])))
      == CommandResult { exit_code: 1, stdout: "puck_even: NOT READY\n" }
    sheet = written("out/puck_even/sheet.txt")
    expect sheet.contains(" struts are too flat to print.\n") and sheet.contains("midair: none\n")
  })
}

test "a flat strut that's pruned with its tip doesn't hold a sample back" with scenarios {
  pegged = """
    \{"size": [4, 4, 4], "struts": [["foot", "head"], ["root", "tip"]],
    "points": \{"foot": [1, 1, 0], "head": [1, 1, 4], "root": [1, 1, 2], "tip": [3, 1, 2]}}
    """
  with_tool(() => {
    expect run_design(with_prune(fine_design(pegged, [box_json("pegs", 8, 4, 8)])))
      == CommandResult { stdout: "pegs_even: READY\n" }
  })
}

test "a text for prune writes nothing" with scenarios {
  with_tool(() => {
    expect run_design(with_prune(round_family(), `"yes"`)) == CommandResult {
      exit_code: 2,
      stderr: "lattice: design.json: \"prune\": must be true or false\n",
    }

    expect read_file("out/cube_even/points.csv") is none
  })
}

// Each row stands on a hook that hangs from the post below, so pruning leaves only the first post.
// That's 3 steps high, so the top drops by 3 or 4. Both are remnants, but only the second is short.
test "a sample that pruning lowers by a whole cell is short" with scenarios {
  hooked = """
    \{"size": [4, 4, 4], "struts": [["foot", "head"], ["head", "hook"], ["hook", "next"]],
    "points": \{"foot": [0, 0, 0], "head": [0, 0, 3], "hook": [1, 0, 2], "next": [0, 0, 4]}}
    """
  shapes = [box_json("six", 3, 3, 6), box_json("seven", 3, 3, 7)]
  with_tool(() => {
    expect run_design(with_prune(steel_design(hooked, shapes)))
      == CommandResult { exit_code: 1, stdout: "six_t: NOT READY\nseven_t: NOT READY\n" }
    expect written("out/six_t/sheet.txt")
      .starts_with("six_t: NOT READY\n- Pruning took 3 of the 4 struts.\n\n")
    sheet = written("out/seven_t/sheet.txt")
    expect sheet.starts_with("""
      seven_t: NOT READY
      - The lattice stops at 3 mm of the 7 mm asked for.
      - Pruning took 4 of the 5 struts.


      """)
    expect sheet.contains("Loose struts removed  0\nStruts pruned         4\n")
  })
}

test "a funnel that's mostly pruned away isn't ready or placed, but is written" with scenarios {
  funnel: Text =
    `"funnel": {"type": "cone", "bottom_diameter": 8, "top_diameter": 160, "height": 24}`
  source = fine_design(posted_json(8, 8, 8), [funnel, cylinder_json("puck", 48, 24)])
  with_tool(() => {
    expect run_design(on_plate(with_prune(source), "250, 250, 300", gap: "5")) == CommandResult {
      exit_code: 1,
      stdout: "funnel_even: NOT READY\npuck_even: READY on plate 1 at (0, 0) mm\n",
    }

    expect written("out/funnel_even/sheet.txt")
      .starts_with("funnel_even: NOT READY\n- Pruning took 2,848 of the 3,247 struts.\n\n")
    expect model.rows(written("out/funnel_even/struts.csv")).size == 399
    expect plate_files().join(" ") == "plate-1/map.svg plate-1/puck_even.stl"
  })
}

// The slab is one cell high, so it hasn't a cell's height to lose, and isn't short.
test "a slab that's pruned down to pegs isn't ready" with scenarios {
  reentrant = """
    \{"size": [8, 8, 12],
    "points": \{"a": [0, 0, 0], "b": [0, 0, 4], "c": [8, 0, 4], "d": [4, 0, 2],
    "e": [4, 0, 10], "f": [0, 0, 8], "g": [8, 0, 8], "h": [0, 0, 12]},
    "struts": [["a", "b"], ["b", "d"], ["c", "d"], ["d", "e"], ["e", "f"], ["e", "g"], ["g", "h"]]}
    """
  source = fine_design(reentrant, [box_json("slab", 32, 32, 12)]).replace(": 35", ": 25")
  with_tool(() => {
    expect run_design(on_plate(with_prune(source), "250, 250, 300", gap: "5"))
      == CommandResult { exit_code: 1, stdout: "slab_even: NOT READY\n" }
    expect written("out/slab_even/sheet.txt")
      .starts_with("slab_even: NOT READY\n- Pruning took 120 of the 145 struts.\n\n")
  })
}

// A post in two pieces has three level pegs, and a loose strut beside it. The narrower box trims
// one peg off.
test "pruning may take exactly half, not counting what's trimmed or loose" with scenarios {
  pegged = """
    \{"size": [4, 4, 4],
    "points": \{"foot": [1, 1, 0], "head": [1, 1, 4], "root": [1, 1, 2], "west": [0, 1, 2],
    "south": [1, 0, 2], "east": [3, 1, 2], "low": [0, 0, 1], "high": [0, 0, 3]},
    "struts": [["foot", "head"], ["root", "west"], ["root", "south"], ["root", "east"],
    ["low", "high"]]}
    """
  shapes = [box_json("half", 1, 1, 4), box_json("more", 3, 1, 4)]
  with_tool(() => {
    expect run_design(with_prune(fine_design(pegged, shapes)))
      == CommandResult { exit_code: 1, stdout: "half_even: READY\nmore_even: NOT READY\n" }
    expect written("out/half_even/sheet.txt").starts_with("half_even: READY\n\n")
    expect written("out/more_even/sheet.txt")
      .starts_with("more_even: NOT READY\n- Pruning took 3 of the 5 struts.\n\n")
  })
}

test "a whole family agrees with a plain model" (family: Family) with scenarios {
  if family.settings.bars().is_empty() { return }
  with_tool(() => {
    write_file("family.json", family.source())
    outcome = run_command("family.json out")
    var verdicts = "", exit_code = 0
    for case in family.cases() {
      expected = Expected(case)
      expected.compare(
        written("out/{case.name}/points.csv"),
        written("out/{case.name}/struts.csv"),
        written("out/{case.name}/sheet.txt"),
      )

      expected.compare_estimate(written("out/{case.name}/sheet.txt"))
      for index in 0..case.layer_count() {
        expected.compare_drawing(index, written("out/{case.name}/layer-{index + 1}.svg"))
      }

      expect read_file("out/{case.name}/layer-{case.layer_count() + 1}.svg") is none
      verdicts.add("{expected.verdict()}\n")
      if not expected.is_ready() { exit_code = 1 }
    }

    expect outcome == CommandResult { exit_code, stdout: verdicts }
  })
}

// A post of 4 mm has a volume of pi d^2, or pi (D^2 + D d + d^2) / 3 if it tapers.
test "each sample's sheet has its own volume and weight" with scenarios {
  posts = hut_design
    .replace(`, ["left", "ridge"], ["ridge", "right"]`, "")
    .replace("[0, 0, 2]", "[0, 0, 4]")
    .replace(`"grid_mm": 0.5`, `"grid_mm": 1`)
    .replace(`"hut":`, `"one": {"type": "box", "width": 1, "depth": 1, "height": 4}, "two":`)
    .replace(`"taper": [0.4, 0.2]`, `"even": [2], "taper": [4, 2]`)
  with_tool(() => {
    write_file("posts.json", posts)
    expect run_command("posts.json out").exit_code == 0
    for (name, volume, weight) in [
      ("one_even", "12.57", "0.101"),
      ("one_taper", "29.32", "0.235"),
      ("two_even", "25.13", "0.201"),
      ("two_taper", "58.64", "0.469"),
    ] {
      expect written("out/{name}/sheet.txt")
        .contains("Estimated volume      {volume} mm3\nEstimated weight      {weight} g\n")
    }
  })
}

test "the same design always gives the same files" with scenarios {
  with_tool(() => {
    // This hut is so large that any noise in its weight would show on the sheet.
    write_file("vast.json", hut_design.replace("0.5", "500").replace("0.4, 0.2", "400, 200"))
    expect run_command("vast.json first") == run_command("vast.json second")
    for name in ["points.csv", "struts.csv", "sheet.txt", "layer-1.svg"] {
      expect written("first/hut_taper/{name}") == written("second/hut_taper/{name}")
    }
  })
}

test "there's a drawing for each row of cells, or for each layer that's asked for" with scenarios {
  with_tool(() => {
    expect run_command("hut.json out").exit_code == 0
    expect read_file("out/hut_taper/layer-1.svg") is some(svg) and svg.contains("0.000 to 2.000 mm")
    expect read_file("out/hut_taper/layer-2.svg") is none

    write_file(
      "tall.json",
      hut_design.replace(`"height": 4}},`, `"height": 10}}, "layer_height": 1,`),
    )
    _ = run_command("tall.json tall")
    expect read_file("tall/hut_taper/layer-01.svg") is not none
    expect read_file("tall/hut_taper/layer-10.svg") is some(top)
      and top.contains("4.500 to 5.000 mm")
  })
}

test "a design that's missing or wrong writes nothing" with scenarios {
  with_tool(() => {
    expect run_command("x out")
      == CommandResult { exit_code: 2, stderr: "lattice: \"x\": no such file or folder\n" }
    write_file("bad.json", hut_design.replace("45", "91"))
    expect run_command("bad.json out") == CommandResult {
      exit_code: 2,
      stderr: "lattice: bad.json: \"min_angle_degrees\": must be 0 to 90\n",
    }

    expect read_file("out/hut_taper/points.csv") is none
  })
}

test "a mistake in a family says which shape or thickness it's in" with scenarios {
  (original, mistake, complaint) = each(
    (`"height": 32`, `"height": 24.5`, `"shapes.puck.height, line 4": must be a whole number`),
    (
      "[0.8]",
      `[0.6], "fine": [0.5, 0.3004], "thick": [1]`,
      `"thickness_mm.fine[1], line 4": must have at most 3 digits after the point`,
    ),
  )
  with_tool(() => {
    expect run_design(round_family().replace(original, mistake))
      == CommandResult { exit_code: 2, stderr: "lattice: design.json: {complaint}\n" }
  })
}

test "one shape that's too large stops the whole family" with scenarios {
  shapes = [box_json("cube", 32, 32, 32), box_json("slab", 32_000, 32_000, 32)]
  with_tool(() => {
    expect run_design(steel_design(body_centered_json(8), shapes)) == CommandResult {
      exit_code: 2,
      stderr: "lattice: design.json: \"shapes.slab\": is too large: "
        + "it counts as 256,000,000 struts, and the limit is 5,000,000\n",
    }

    expect read_file("out/cube_t/points.csv") is none
  })
}

test "a sample's name of over 250 characters is the design's mistake" with scenarios {
  shape = "a".repeat(each(300, 246))
  with_tool(() => {
    expect run_design(fine_design(posted_json(8, 8, 8), [box_json(shape, 8, 8, 8)]))
      == too_long("{shape}_even")
  })
}

test "a sample's name of 250 characters can be written, even on a plate" with scenarios {
  shape = "a".repeat(245)
  source = fine_design(posted_json(8, 8, 8), [box_json(shape, 8, 8, 8)])
  with_tool(() => {
    expect run_design(on_plate(source, "250, 250, 300", gap: "5"))
      == CommandResult { stdout: "{shape}_even: READY on plate 1 at (0, 0) mm\n" }
    expect plate_files().join(" ") == "plate-1/{shape}_even.stl plate-1/map.svg"
  })
}

type NameSize = Int where 1 <= it <= 300

// The thickness's name is as generated, or else takes the sample's to the limit or just over it.
test "whatever its names' lengths, a family is written or is refused untouched" (
  shape_size: NameSize,
  generated: NameSize,
  has_plate: Bool,
) with scenarios {
  profile_size = each(generated, 249 - shape_size, 250 - shape_size)
  if profile_size < 1 { return }
  (shape, profile) = ("s".repeat(shape_size), "t".repeat(profile_size))
  name = "{shape}_{profile}"
  source = hut_design.replace("hut", shape).replace("taper", profile)
  with_tool(() => {
    outcome = run_design(if has_plate { on_plate(source, "9, 9, 9", gap: "1") } else { source })
    if name.size <= 250 {
      expect outcome.exit_code == 0 and written("out/{name}/sheet.txt").starts_with(name)
    } else {
      expect outcome == too_long(name)
      expect main_host().edit_disk(disk => disk.files.keys()).all(path => path.ends_with(".json"))
    }
  })
}

fn too_long(name: Str) -> CommandResult {
  CommandResult {
    exit_code: 2,
    stderr: "lattice: design.json: "
      + "a sample's name may have at most 250 characters, but {name} has {name.size}\n",
  }
}

fn cube_and_puck(trim: Str) -> Text {
  shapes = [box_json("cube", 24, 24, 24), cylinder_json("puck", 40, 32)]
  steel_design(body_centered_json(8), shapes, trim)
    .replace(`"grid_mm": 1`, `"grid_mm": 0.5`)
    .replace(`"t": [0.5]`, `"even": [0.8], "barrel": [0.6, 1.2, 0.6]`)
}

test "the first sample that doesn't fit stops the family, even if it isn't ready" with scenarios {
  (height, complaint) = each(
    ("17.199", "puck_barrel, which needs 22.4 x 22.4 x 17.2 mm"),
    ("16", "puck_even, which needs 21.6 x 21.6 x 16.8 mm"),
  )
  with_tool(() => {
    expect run_design(on_plate(cube_and_puck("cut"), "60, 50, {height}", gap: "5"))
      == CommandResult {
        exit_code: 2,
        stderr: "lattice: design.json: \"plate.size_mm\": "
          + "is too small for {complaint} with its margin\n",
      }

    expect read_file("out/cube_even/points.csv") is none
  })
}

test "samples are placed in rows, and only their sheets change" with scenarios {
  with_tool(() => {
    expect run_design(on_plate(cube_and_puck("drop"), "60, 50, 40", gap: "5")) == CommandResult {
      stdout: """
        cube_even: READY on plate 1 at (0, 0) mm
        cube_barrel: READY on plate 1 at (18.6, 0) mm
        puck_even: READY on plate 1 at (38, 0) mm
        puck_barrel: READY on plate 1 at (0, 26.6) mm

        """,
    }

    write_file("plain.json", cube_and_puck("drop"))
    expect run_command("plain.json plain").exit_code == 0
    expect written("out/cube_barrel/sheet.txt") == written("plain/cube_barrel/sheet.txt")
      .replace(" g\n", " g\nPlaced on             plate 1 at (18.6, 0) mm\n")
    for name in ["points.csv", "struts.csv", "layer-1.svg"] {
      expect written("out/cube_barrel/{name}") == written("plain/cube_barrel/{name}")
    }
  })
}

// The puck and the odd box have stubs in midair.
fn mixed_family() -> Text {
  shapes = [
    cylinder_json("puck", 40, 32),
    box_json("cube", 24, 24, 24),
    box_json("odd", 30, 30, 30),
    box_json("bar", 8, 16, 24),
  ]
  on_plate(fine_design(body_centered_json(8), shapes), "60, 50, 40", gap: "5")
}

test "a sample that isn't ready takes no room on a plate" with scenarios {
  with_tool(() => {
    expect run_design(mixed_family()) == CommandResult {
      exit_code: 1,
      stdout: """
        puck_even: NOT READY
        cube_even: READY on plate 1 at (0, 0) mm
        odd_even: NOT READY
        bar_even: READY on plate 1 at (18.6, 0) mm

        """,
    }

    expect not written("out/odd_even/sheet.txt").contains("Placed on")
  })
}

test "a sample that pruning makes ready is placed, with its shape's footprint" with scenarios {
  with_tool(() => {
    expect run_design(with_prune(mixed_family())) == CommandResult {
      stdout: """
        puck_even: READY on plate 1 at (0, 0) mm
        cube_even: READY on plate 1 at (26.6, 0) mm
        odd_even: READY on plate 1 at (0, 26.6) mm
        bar_even: READY on plate 1 at (21.6, 26.6) mm

        """,
    }

    _ = inspect(
      read_file_bytes("out/plate-1/puck_even.stl") else panic("the file was written"),
      written("out/puck_even/points.csv"),
      written("out/puck_even/struts.csv"),
      origin: vec3(0.8, 0.8, 0.0),
    )
  })
}

// In floating point, 1.1 + 0.1 + 1.1 is more than 2.3.
test "samples can fill a plate exactly" with scenarios {
  shapes = ["a", "b", "c", "d", "e"].map(name => box_json(name, 9, 9, 10))
  source = steel_design(one_strut_json(1, (0, 0, 1)), shapes)
    .replace(`"grid_mm": 1`, `"grid_mm": 0.1`)
    .replace("[0.5]", "[0.1]")
  with_tool(() => {
    expect run_design(on_plate(source, "2.3, 2.3, 1.1", gap: "0.1")) == CommandResult {
      stdout: """
        a_t: READY on plate 1 at (0, 0) mm
        b_t: READY on plate 1 at (1.2, 0) mm
        c_t: READY on plate 1 at (0, 1.2) mm
        d_t: READY on plate 1 at (1.2, 1.2) mm
        e_t: READY on plate 2 at (0, 0) mm

        """,
    }
  })
}

test "a sample too deep for its row starts a new plate, and none goes back" with scenarios {
  funnel: Text = `"funnel": {"type": "cone", "bottom_diameter": 4, "top_diameter": 8, "height": 4}`
  shapes = [
    box_json("deep", 4, 10, 4),
    box_json("flat", 10, 2, 4),
    box_json("next", 6, 4, 4),
    box_json("long", 2, 9, 4),
    funnel,
    box_json("tiny", 2, 2, 4),
  ]
  source = steel_design(one_strut_json(2, (0, 0, 2)), shapes)
  with_tool(() => {
    expect run_design(on_plate(source, "20, 20, 10", gap: "0")) == CommandResult {
      stdout: """
        deep_t: READY on plate 1 at (0, 0) mm
        flat_t: READY on plate 1 at (5, 0) mm
        next_t: READY on plate 1 at (0, 11) mm
        long_t: READY on plate 2 at (0, 0) mm
        funnel_t: READY on plate 2 at (3, 0) mm
        tiny_t: READY on plate 2 at (12, 0) mm

        """,
    }

    expect plate_files().join(" ")
      == "plate-1/deep_t.stl plate-1/flat_t.stl plate-1/map.svg plate-1/next_t.stl "
        + "plate-2/funnel_t.stl plate-2/long_t.stl plate-2/map.svg plate-2/tiny_t.stl"
  })
}

// The files that aren't in a sample's folder, sorted.
fn plate_files() -> List<Text> {
  paths = main_host().edit_disk(disk => disk.files.keys())
  inside = paths.filter(path => path.starts_with("out/")).map(path => "{path.trim_prefix("out/")}")
  inside.filter(path => not path.cut('/').0.contains("_")).sorted()
}

test "there are no plate files without a plate, or if nothing is ready" with scenarios {
  source = each("{hut_design}", on_plate(hut_design.replace("45", "50"), "9, 9, 9", gap: "1"))
  with_tool(() => {
    _ = run_design(source)
    expect read_file("out/hut_taper/sheet.txt") is not none and plate_files().is_empty()
  })
}

// Where a status line says that a sample is. Its footprint's edges are in micrometers.
data Reported { plate: Text, left: Int, front: Int, right: Int, back: Int }

fn Reported.new(case: Case, position: Str) -> Reported {
  ["plate", plate, "at", x, y, "mm"] = position.words().list() else panic("it's a position")
  (left, front) = (micrometers(x[1..x.size - 1]), micrometers(y[..y.size - 1]))
  Reported { plate, left, front, right: left + case.room().0, back: front + case.room().1 }
}

fn micrometers(millimeters: Str) -> Int {
  (whole, fraction) = millimeters.cut('.')
  "{whole}{(fraction else "").pad_end(3, '0')}".to_int() else panic("it's a length")
}

// The STL file has all of the sample's solids, and they stay above its footprint.
fn check_metal(case: Case, at: Reported) {
  corners = inspect(
    read_file_bytes("out/plate-{at.plate}/{case.name}.stl") else panic("the file was written"),
    written("out/{case.name}/points.csv"),
    written("out/{case.name}/struts.csv"),
    origin: vec3(F64(at.left + case.margin()), F64(at.front + case.margin()), 0.0) / 1000.0,
  )
  for corner in corners {
    expect F64(at.left) <= corner.x * 1000.0 <= F64(at.right)
    expect F64(at.front) <= corner.y * 1000.0 <= F64(at.back)
    expect corner.z * 1000.0 <= F64(case.room().2)
  }
}

type Multiple = Int where 1 <= it <= 3

test "just the ready samples are on plates, whole, inside and a gap apart" (
  generated: Family,
  multiples: (Multiple, Multiple),
  gap: u16,
) with scenarios {
  family = printable(generated)
  var width = 1000, depth = 1000, height = 1000
  for case in family.cases() {
    width = min(max(width, case.room().0 * multiples.0), 1_000_000)
    depth = min(max(depth, case.room().1 * multiples.1), 1_000_000)
    height = max(height, case.room().2)
  }

  size = [width, depth, height].map(side => thousandths(side)).join(", ")
  with_tool(() => {
    lines = run_design(on_plate(family.source(), size, thousandths(gap))).stdout
    var placed = List<Reported>(), files = Set<Text>()
    for index, case in family.cases() {
      (verdict, position) = lines.lines()[index].cut_text(" on ")
      expected = Expected(case)
      expect verdict == expected.verdict() and (position is not none) == expected.is_ready()
      sheet = written("out/{case.name}/sheet.txt")
      expect sheet.cut_text("Placed on").1.map(rest => rest.cut('\n').0.trim()) == position
      given = position else continue

      at = Reported(case, given)
      check_metal(case, at)
      expect at.left >= 0 and at.front >= 0 and at.right <= width and at.back <= depth
      for other in placed.filter(other => other.plate == at.plate) {
        expect other.right + gap <= at.left or other.back + gap <= at.front
      }

      expect written("out/plate-{at.plate}/map.svg").contains(" {case.name}: {given}<")
      files.extend(["plate-{at.plate}/map.svg", "plate-{at.plate}/{case.name}.stl"])
      placed.push(at)
    }

    expect plate_files() == files.keys().sorted()
    for at in placed {
      expect written("out/plate-{at.plate}/map.svg").count(") mm<")
        == placed.count(other => other.plate == at.plate)
    }
  })
}

test "a folder that's in use is left alone" with scenarios {
  with_tool(() => {
    write_file("out/results.txt", "crushed at 4 kN")
    expect run_command("hut.json out") == CommandResult {
      exit_code: 3,
      stderr: "lattice: can't write out: it already exists. Name a new or empty folder\n",
    }

    expect read_file("out/results.txt") == "crushed at 4 kN"
  })
}

test "a reader that closes its pipe ends the run quietly, whatever the verdict" with scenarios {
  with_tool(() => {
    process = start_command(each("hut.json out", "steep.json out"))
    process.close_output()
    expect process.wait_for_exit(10s) == 141 and process.stderr() == ""
    expect read_file("out/hut_taper/sheet.txt") is not none
  })
}

test "whatever fails, the family is written whole or not at all" with scenarios {
  with_tool(() => check_all_or_nothing("hut.json out"))
}

test "whatever fails, the plates are written along with the family or not at all" with scenarios {
  set_time_limit(120s)
  with_tool(() => {
    write_file("plate.json", on_plate(hut_design, "9, 9, 9", gap: "1"))
    check_all_or_nothing("plate.json out")
  })
}

test "two runs into one folder never mix their files" with scenarios {
  with_tool(() => check_concurrent("hut.json out", "steep.json out", busy: ["in progress"]))
}

test "a damaged design is refused or built, and never crashes" (position: u16, new_byte: u8?)
    with scenarios {
  var source = copy hut_design.bytes
  index = Int(position) % source.size
  if new_byte is some(byte) { source[index] = byte } else { source.truncate(index) }
  with_tool(() => {
    write_file("damaged.json", source)
    outcome = run_command("damaged.json out")
    expect outcome.exit_code <= 2 and (outcome.exit_code == 2) == outcome.stdout.is_empty()
  })
}
