// What a run writes for each sample.
import server/scenarios { CommandResult, read_file, run_command, write_file }
import ../drafts { Draft, hut }
import ../helpers { box }
import ../main { run_source, with_tool, written }
import ../model { Expected, Family }

test "a sample's points and struts are written" with scenarios {
  with_tool(() => {
    expect run_command("hut.json out") == CommandResult { stdout: "hut_taper: READY\n" }
    expect read_file("out/hut_taper/points.csv") == """
      id,x,y,z,x_mm,y_mm,z_mm,diameter_mm,in_midair
      1,0,0,0,0.000,0.000,0.000,0.400,no
      2,4,0,0,2.000,0.000,0.000,0.400,no
      3,0,0,2,0.000,0.000,1.000,0.300,no
      4,4,0,2,2.000,0.000,1.000,0.300,no
      5,2,0,4,1.000,0.000,2.000,0.200,no

      """
    expect read_file("out/hut_taper/struts.csv") == """
      id,from,to,angle_degrees,too_flat
      1,1,3,90.00,no
      2,2,4,90.00,no
      3,3,5,45.00,no
      4,4,5,45.00,no

      """
  })
}

test "there's a drawing for each row of cells, or for each layer that's asked for" with scenarios {
  with_tool(() => {
    expect run_command("hut.json out").exit_code == 0
    expect read_file("out/hut_taper/layer-1.svg") is some(svg) and svg.contains("0.000 to 2.000 mm")
    expect read_file("out/hut_taper/layer-2.svg") is none

    tall = Draft { ..hut, shapes: [("hut", box(4, 1, 10))], layer_height: 1 }
    write_file("tall.json", tall.source())
    _ = run_command("tall.json tall")
    expect read_file("tall/hut_taper/layer-01.svg") is not none
    expect read_file("tall/hut_taper/layer-10.svg") is some(top)
      and top.contains("4.500 to 5.000 mm")
  })
}

test "a whole family agrees with a plain model" (family: Family) with scenarios {
  if family.settings.bars().is_empty() { return }
  with_tool(() => {
    outcome = run_source(family.source())
    var verdicts = "", exit_code = 0
    for case in family.cases() {
      expected = Expected(case)
      expected.compare(
        written("out/{case.name}/points.csv"),
        written("out/{case.name}/struts.csv"),
        written("out/{case.name}/sheet.txt"),
      )

      expected.compare_estimate(written("out/{case.name}/sheet.txt"))
      for index in 0..case.layer_count() {
        expected.compare_drawing(index, written("out/{case.name}/layer-{index + 1}.svg"))
      }

      expect read_file("out/{case.name}/layer-{case.layer_count() + 1}.svg") is none
      verdicts.add("{expected.verdict()}\n")
      if not expected.is_ready() { exit_code = 1 }
    }

    expect outcome == CommandResult { exit_code, stdout: verdicts }
  })
}
