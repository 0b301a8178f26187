// lattice DESIGN FOLDER
import cli
import file_trees
import io
import system
import ./design { Design }
import ./output

// The one way that it changes the disk is to save a whole folder, and never over one that's in use.
claim never uses files except [
  files.read,
  file_trees.save_tree_with,
  file_trees.TreeWriter.add_folder,
  file_trees.TreeWriter.add_file,
]

claim before file_trees.save_tree_with(_, options, _) { not options.replace_target }

// Only a design that has been accepted is built and written.
claim before output.save_family(saved, _) {
  any design.parse(_) returned accepted { identical(saved, accepted) }
}

// Writes a family of lattice test pieces, and says which are ready to print.
//
// Exits with 0 if all are ready, 1 if some aren't, 2 if the command or the design is wrong, and 3
// if the output can't be written.
data Options {
  design: cli.File,  // the JSON file that describes the family
  folder: cli.File,  // where to write it, which has to be new or empty
}

Options is cli.Cli { design as "DESIGN", folder as "FOLDER" }

type Failure = bad_input(Text) | write_failed(Text) | print_failed(system.FsError)

fn read_design(file: cli.File) -> Design {
  source = io.read(file.path()) catch e { fail Failure.bad_input("{e}") }
  design.parse(source) catch e { fail Failure.bad_input("{file.text()}: {e.message()}") }
}

// Returns whether every sample is ready.
fn run(options: Options) -> Bool {
  family = read_design(options.design)
  outcomes = output.save_family(family, options.folder.path()) catch e {
    advice = if e.code == "exists" { ". Name a new or empty folder" } else { "" }
    fail Failure.write_failed("can't write {options.folder.text()}: {e}{advice}")
  }

  print_status_lines(outcomes)
  outcomes.all(outcome => outcome.verdict.is_ready)
}

fn print_status_lines(outcomes: [output.Outcome]) {
  claim io.printed() == status_lines(outcomes)

  for outcome in outcomes { Console.print(outcome.status_line()) }

  // The runtime reports lost output by itself only if the exit code would have been 0.
  if Stdout.flush() is :failed(reason) { fail Failure.print_failed(reason) }
}

spec fn status_lines(outcomes: [output.Outcome]) -> [u8] {
  outcomes.flat_map(outcome => outcome.status_line().bytes + ['\n'])
}

fn report_error(exit_code: u8, message: Str) -> u8 {
  io.report(exit_code, "lattice: {system.unquoted_line(message)}")
}

fn main() -> u8 {
  // The whole family goes in one save, so there's no half of one.
  claim file_trees.save_tree_with.calls.size <= 1

  // It never exits with 0 after writing a sample that isn't ready.
  claim if result == 0 {
    every output.add_sample(_, sample, _) returned _ { sample.block.is_ready() }
  }

  // If it exits with 0 or 1, it has printed every status line.
  claim if result <= 1 {
    every output.save_family(_, _) returned outcomes { io.printed() == status_lines(outcomes) }
  }

  // And it has checked afterward that none was lost.
  claim after Console.print(_) returned _ { Stdout.flush called }
  claim if result <= 1 {
    every Stdout.flush() returned flushed { flushed is :done }
  }

  options = cli.read<Options>("lattice") catch e { return cli.report(e) }
  all_ready = run(options) catch failure {
    return match failure {
      :bad_input(message) => report_error(2, message)
      :write_failed(message) => report_error(3, message)
      :print_failed(:closed) => 141  // The reader has had enough, as with `| head`.
      :print_failed(_) => io.report(101, "The program couldn't write its standard output.")
    }
  }

  if all_ready { 0 } else { 1 }
}
