// pour [FILE]
//
// Reads a pour's description and prints its timetable. Exits with 0 if that's workable, 1 if it
// isn't, 2 if the input can't be used, and 3 if output was lost.
import cli
import io
import system
import ./dispatch
import ./job_file
import ./plan
import ./report

// Schedules the mixing and the trucks for a layered concrete pour.
data Options {
  file: cli.FileOrDash?,  // the pour, as JSON (default: standard input)
}

Options is cli.Cli { file as "FILE" }

fn read_input(file: cli.FileOrDash?) -> List<u8> { io.reader_or_stdin(file?.path()).read_all() }

// Prints the message on standard error, with any control characters escaped, and returns the code.
fn report_error(exit_code: u8, message: Str) -> u8 {
  io.report(exit_code, "pour: {system.unquoted_line(message)}")
}

fn main() -> u8 {
  options = cli.read<Options>("pour") catch e { return cli.report(e) }
  input = read_input(options.file) catch e { return report_error(2, "{e}") }
  job = job_file.parse(input) catch e { return report_error(2, e.message) }
  verdict = plan.plan(job) catch _ {
    limit = dispatch.max_loads.with_commas()
    return report_error(2, "this pour would take over {limit} loads, so check its volumes")
  }

  output = report.render(verdict)
  io.with_stdout(add => add(output)) catch e { return report_error(3, "output was lost: {e}") }

  if verdict.is_workable() { 0 } else { 1 }
}
