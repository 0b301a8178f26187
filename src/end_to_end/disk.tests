// A folder that's in use, a closed pipe, faults and two runs at once.
import server/scenarios {
  CommandResult, check_all_or_nothing, check_concurrent, main_host, read_file, run_command,
  start_command, write_file,
}
import ../drafts { hut_on_plate }
import ../main { with_tool }

test "a folder that's in use is left alone" with scenarios {
  with_tool(() => {
    write_file("out/results.txt", "crushed at 4 kN")
    expect run_command("hut.json out") == CommandResult {
      exit_code: 3,
      stderr: "lattice: can't write out: it already exists. Name a new or empty folder\n",
    }

    expect read_file("out/results.txt") == "crushed at 4 kN"
  })
}

test "a second run leaves the first one's family as it was" with scenarios {
  with_tool(() => {
    expect run_command("hut.json out").exit_code == 0
    before = main_host().edit_disk(disk => copy disk.files)
    second = run_command("steep.json out")
    expect second.exit_code == 3 and second.stdout == "" and second.stderr.contains("exists")
    expect main_host().edit_disk(disk => copy disk.files) == before
  })
}

test "a reader that closes its pipe ends the run quietly, whatever the verdict" with scenarios {
  with_tool(() => {
    process = start_command(each("hut.json out", "steep.json out"))
    process.close_output()
    expect process.wait_for_exit(10s) == 141 and process.stderr() == ""
    expect read_file("out/hut_taper/sheet.txt") is not none
  })
}

test "whatever fails, the family is written whole or not at all" with scenarios {
  set_time_limit(120s)
  with_tool(() => check_all_or_nothing("hut.json out"))
}

test "whatever fails, the plates are written along with the family or not at all" with scenarios {
  set_time_limit(120s)
  with_tool(() => {
    write_file("plate.json", hut_on_plate([9, 9, 9], gap_mm: 1).source())
    check_all_or_nothing("plate.json out")
  })
}

test "two runs into one folder never mix their files" with scenarios {
  with_tool(() => check_concurrent("hut.json out", "steep.json out", busy: ["in progress"]))
}
