// Designs that are refused, with exit code 2 and nothing written.
import server/scenarios { CommandResult, main_host, read_file, run_command, write_file }
import ../drafts {
  Draft, PlateDraft, body_centered, body_centered_with_post, fine_draft, hut, hut_cell, large_plate,
  round_family,
}
import ../helpers { box }
import ../main { plate_files, run_design, run_source, with_tool, written }

fn refusal(complaint: Str) -> CommandResult {
  CommandResult { exit_code: 2, stderr: "lattice: design.json: {complaint}\n" }
}

fn is_nothing_written() -> Bool {
  main_host().edit_disk(disk => disk.files.keys()).all(path => path.ends_with(".json"))
}

fn too_long(name: Str) -> CommandResult {
  refusal("a sample's name may have at most 250 characters, but {name} has {name.size}")
}

test "a design that's missing or wrong writes nothing" with scenarios {
  with_tool(() => {
    expect run_command("x out")
      == CommandResult { exit_code: 2, stderr: "lattice: \"x\": no such file or folder\n" }
    write_file("bad.json", Draft { ..hut, min_angle_degrees: 91 }.source())
    expect run_command("bad.json out") == CommandResult {
      exit_code: 2,
      stderr: "lattice: bad.json: \"min_angle_degrees\": must be 0 to 90\n",
    }

    expect read_file("out/hut_taper/points.csv") is none
  })
}

test "a text for prune writes nothing" with scenarios {
  source = Draft { ..round_family(), prune: true }.with_mistake(`"prune": true`, `"prune": "yes"`)
  with_tool(() => {
    expect run_source(source) == CommandResult {
      exit_code: 2,
      stderr: "lattice: design.json: \"prune\": must be true or false\n",
    }

    expect read_file("out/cube_even/points.csv") is none
  })
}

test "a mistake in a family says which shape or thickness it's in" with scenarios {
  (original, mistake, complaint) = each(
    (`"height": 32`, `"height": 24.5`, `"shapes.puck.height, line 10": must be a whole number`),
    (
      "[0.8]",
      `[0.6], "fine": [0.5, 0.3004], "thick": [1]`,
      `"thickness_mm.fine[1], line 11": must have at most 3 digits after the point`,
    ),
  )
  with_tool(() => {
    expect run_source(round_family().with_mistake(original, mistake)) == refusal(complaint)
  })
}

test "a file that isn't JSON gets just a line and a column" with scenarios {
  with_tool(() => {
    expect run_source(hut.with_mistake("0.2]", ".2]"))
      == refusal("must be JSON, but has a syntax error at line 11, column 35")
    expect is_nothing_written()
  })
}

test "a point outside the cell is reported, but only once the samples fit" with scenarios {
  draft = Draft { ..hut, cell: hut_cell(ridge: (2, 0, 5)) }
  narrow = PlateDraft { size_mm: [2.799, 10, 10], gap_mm: 1 }
  with_tool(() => {
    expect run_design(draft) == refusal(`"cell.points.ridge": is outside the cell`)
    expect run_design(Draft { ..draft, plate: narrow }) == refusal(
      `"plate.size_mm": is too small for hut_taper, which needs 2.8 x 1.3 x 2.4 mm with its margin`
    )
    expect is_nothing_written()
  })
}

test "one shape that's too large stops the whole family" with scenarios {
  draft = Draft {
    cell: body_centered(8),
    shapes: [("cube", box(32, 32, 32)), ("slab", box(32_000, 32_000, 32))],
  }

  with_tool(() => {
    expect run_design(draft) == CommandResult {
      exit_code: 2,
      stderr: "lattice: design.json: \"shapes.slab\": is too large: "
        + "it counts as 256,000,000 struts, and the limit is 5,000,000\n",
    }

    expect read_file("out/cube_t/points.csv") is none
  })
}

test "a sample's name of over 250 characters is the design's mistake" with scenarios {
  shape = "a".repeat(each(300, 246))
  with_tool(() => {
    expect run_design(fine_draft(body_centered_with_post((8, 8, 8)), [(shape, box(8, 8, 8))]))
      == too_long("{shape}_even")
  })
}

test "a sample's name of 250 characters can be written, even on a plate" with scenarios {
  shape = "a".repeat(245)
  draft = fine_draft(body_centered_with_post((8, 8, 8)), [(shape, box(8, 8, 8))])
  with_tool(() => {
    expect run_design(Draft { ..draft, plate: large_plate })
      == CommandResult { stdout: "{shape}_even: READY on plate 1 at (0, 0) mm\n" }
    expect plate_files().join(" ") == "plate-1/{shape}_even.stl plate-1/map.svg"
  })
}

type NameSize = Int where 1 <= it <= 300

// The thickness's name is as generated, or else takes the sample's to the limit or just over it.
test "whatever its names' lengths, a family is written or is refused untouched" (
  shape_size: NameSize,
  generated: NameSize,
  has_plate: Bool,
) with scenarios {
  profile_size = each(generated, 249 - shape_size, 250 - shape_size)
  if profile_size < 1 { return }
  (shape, profile) = ("s".repeat(shape_size), "t".repeat(profile_size))
  name = "{shape}_{profile}"
  draft = Draft {
    ..hut,
    shapes: [(shape, box(4, 1, 4))],
    thickness_mm: [(profile, [0.4, 0.2])],
    plate: if has_plate { PlateDraft { size_mm: [9, 9, 9], gap_mm: 1 } } else { none },
  }

  with_tool(() => {
    outcome = run_design(draft)
    if name.size <= 250 {
      expect outcome.exit_code == 0 and written("out/{name}/sheet.txt").starts_with(name)
    } else {
      expect outcome == too_long(name)
      expect is_nothing_written()
    }
  })
}

test "a damaged design is refused or built, and never crashes" (position: u16, new_byte: u8?)
    with scenarios {
  var source = hut.source().into_bytes()
  index = Int(position) % source.size
  if new_byte is some(byte) { source[index] = byte } else { source.truncate(index) }
  with_tool(() => {
    write_file("damaged.json", source)
    outcome = run_command("damaged.json out")
    expect outcome.exit_code <= 2 and (outcome.exit_code == 2) == outcome.stdout.is_empty()
  })
}
