// Which samples are ready, and how a run says so.
import server/scenarios { CommandResult, read_file, run_command }
import ../drafts { CellDraft, Draft, body_centered, hut, one_strut }
import ../helpers { box, cone }
import ../main { run_design, with_tool, written }
import ../shape { Shape }

test "a sample that isn't ready is still written, and the exit code is 1" with scenarios {
  with_tool(() => {
    expect run_command("steep.json out")
      == CommandResult { exit_code: 1, stdout: "hut_taper: NOT READY\n" }
    expect read_file("out/hut_taper/struts.csv") is some(csv) and csv.contains("3,3,5,45.00,yes")
    expect read_file("out/hut_taper/sheet.txt") is some(sheet)
      and sheet.starts_with("hut_taper: NOT READY\n")
  })
}

test "one sample in midair makes the exit code 1, wherever it is in the family" with scenarios {
  // At a width of 3, the roof's right half is cut back to a stub that hangs from the ridge.
  stubbed = each(0..3)
  shapes = List<(Text, Shape)>.filled_by(3, index => {
    ("s{index}", box(if index == stubbed { 3 } else { 4 }, 1, 4))
  })

  verdicts = List.filled_by(3, index => {
    "s{index}_taper: {if index == stubbed { "NOT READY" } else { "READY" }}\n"
  })

  with_tool(() => {
    expect run_design(Draft { ..hut, shapes })
      == CommandResult { exit_code: 1, stdout: verdicts.join("") }
    expect written("out/s{stubbed}_taper/sheet.txt").contains("- 1 point would begin in midair.\n")
  })
}

test "a stump isn't ready, and its files say so" with scenarios {
  posts = Draft {
    grid_mm: 0.5,
    cell: one_strut(10, end: (0, 0, 9)),
    shapes: [("tall", box(20, 20, 100)), ("low", box(20, 20, 10))],
    thickness_mm: [("even", [0.5]), ("taper", [0.8, 0.4])],
  }

  with_tool(() => {
    expect run_design(posts) == CommandResult {
      exit_code: 1,
      stdout: "tall_even: NOT READY\ntall_taper: NOT READY\nlow_even: READY\nlow_taper: READY\n",
    }

    expect written("out/tall_even/sheet.txt").starts_with(
      "tall_even: NOT READY\n- The lattice stops at 4.5 mm of the 50 mm asked for.\n\n"
    )
    expect written("out/tall_even/layer-10.svg").contains(">tall_even: NOT READY<")
    expect written("out/tall_even/struts.csv") == written("out/low_even/struts.csv")
  })
}

// The second row's post is loose. Trimming leaves it 1 or 2 steps high, so the top drops by 3 or 4.
test "a sample is short once its top has dropped by a whole cell" with scenarios {
  draft = Draft {
    cell: one_strut(4, end: (0, 0, 2)),
    shapes: [("five", box(4, 4, 5)), ("six", box(4, 4, 6))],
  }

  with_tool(() => {
    expect run_design(draft)
      == CommandResult { exit_code: 1, stdout: "five_t: READY\nsix_t: NOT READY\n" }
  })
}

test "a sample that only lies on the base isn't ready, even if nothing was loose" with scenarios {
  draft = Draft {
    cell: one_strut(4, end: (4, 0, 0)),
    shapes: [("thin", box(8, 8, 3)), ("cube", box(8, 8, 8))],
  }

  with_tool(() => {
    expect run_design(draft)
      == CommandResult { exit_code: 1, stdout: "thin_t: NOT READY\ncube_t: NOT READY\n" }
    expect written("out/thin_t/sheet.txt")
      .starts_with("thin_t: NOT READY\n- The lattice stops at 0 mm of the 3 mm asked for.\n\n")
  })
}

test "struts that cross between grid points are accepted, but can leave a stump" with scenarios {
  draft = Draft {
    cell: body_centered(5),
    shapes: [("sliver", box(4, 4, 15)), ("cube", box(15, 15, 15))],
  }

  with_tool(() => {
    expect run_design(draft)
      == CommandResult { exit_code: 1, stdout: "sliver_t: NOT READY\ncube_t: READY\n" }
  })
}

test "height that's lost to trimming doesn't make a sample short" with scenarios {
  draft = Draft {
    cell: body_centered(4),
    shapes: [("spire", cone(16, 0, 30)), ("odd", box(15, 15, 15))],
    trim: :drop,
  }

  with_tool(() => {
    expect run_design(draft) == CommandResult { stdout: "spire_t: READY\nodd_t: READY\n" }
  })
}

test "a roof at exactly the minimum angle is ready, and one just under it isn't" with scenarios {
  with_tool(() => {
    expect run_command("hut.json exact") == CommandResult { stdout: "hut_taper: READY\n" }
    expect run_design(Draft { ..hut, min_angle_degrees: 45.01 })
      == CommandResult { exit_code: 1, stdout: "hut_taper: NOT READY\n" }
  })
}

// At a width of 7, the last rungs are cut back, and have no post under their ends.
test "with a minimum angle of 0, a level strut still needs support at both ends" with scenarios {
  draft = Draft {
    ..hut,
    min_angle_degrees: 0,
    cell: CellDraft {
      size: (4, 4, 4),
      points: [("foot", (0, 0, 0)), ("head", (0, 0, 4)), ("left", (0, 0, 2)), ("right", (4, 0, 2))],
      struts: [("foot", "head"), ("left", "right")],
    },
    shapes: [("ladder", box(8, 1, 8)), ("stub", box(7, 1, 8))],
  }

  with_tool(() => {
    expect run_design(draft)
      == CommandResult { exit_code: 1, stdout: "ladder_taper: READY\nstub_taper: NOT READY\n" }
  })
}
