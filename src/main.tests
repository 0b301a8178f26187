// Runs the real main on a simulated machine. The tests that do so are in end_to_end/, by subject.
import server/scenarios { CommandResult, main_host, read_file, run_command, write_file }
import ./drafts { Draft, hut, steep_hut }

// The machine starts with hut.json, which is ready, and steep.json, which isn't.
pub fn with_tool(scene: fn()) {
  (hut_source, steep_source) = (hut.source(), steep_hut.source())
  files: [(Str, [u8])] = [("hut.json", hut_source.bytes), ("steep.json", steep_source.bytes)]
  scenarios.run(main, autostart: false, files: files, scene)
}

// Runs the tool on a design, with the folder `out` for its output.
pub fn run_design(draft: Draft) -> CommandResult { run_source(draft.source()) }

pub fn run_source(source: Str) -> CommandResult {
  write_file("design.json", source)
  run_command("design.json out")
}

pub fn written(path: Str) -> Text { read_file(path) else panic("the file was written") }

// The files that aren't in a sample's folder, sorted.
pub fn plate_files() -> List<Text> {
  paths = main_host().edit_disk(disk => disk.files.keys())
  inside = paths.filter(path => path.starts_with("out/")).map(path => "{path.trim_prefix("out/")}")
  inside.filter(path => not path.cut('/').0.contains("_")).sorted()
}
