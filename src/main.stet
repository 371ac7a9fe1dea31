// pour [FILE]
//
// Reads a pour's description and prints its timetable. Exits with 0 if that's workable, 1 if it
// isn't, 2 if the input can't be used, and 3 if output was lost.
import cli
import io
import system
import ./job_file
import ./plan
import ./report

// Schedules the mixing and the trucks for a layered concrete pour.
data Options {
  file: cli.FileOrDash?,  // the pour, as JSON (default: standard input)
}

Options is cli.Cli { file as "FILE" }

fn read_input(file: cli.FileOrDash?) -> List<u8> { io.reader_or_stdin(file?.path()).read_all() }

// Prints the message on standard error, with any control characters escaped, and returns the code.
fn report_error(exit_code: u8, message: Str) -> u8 {
  io.report(exit_code, "pour: {system.unquoted_line(message)}")
}

fn main() -> u8 {
  // A script that looks only at the exit code is never told to pour from a timetable that fails.
  claim result != 0
    or cli.report called
    or any plan.plan(_, _) returned verdict { verdict.is_workable() }

  // Unless output is lost, it prints the verdict and nothing else, and the exit code follows that.
  claim if result != 3 {
    every plan.plan(_, _) returned verdict {
      io.printed() == report.render(verdict).bytes
        and result == if verdict.is_workable() { 0 } else { 1 }
    }
  }

  claim (result == 3) == io.with_stdout failed _
  claim before cli.report(_) { cli.read<Options> failed _ }

  // It gives no verdict only if it can't use the input, and then it prints nothing.
  claim cli.report called
    or plan.plan returned _
    or ((read_input failed _ or job_file.parse failed _ or plan.plan failed _)
      and result == 2
      and io.printed() == "")

  // The pour that's planned is the one that was read.
  claim before plan.plan(planned, _) {
    any job_file.parse(_) returned job { job == planned }
  }

  claim before job_file.parse(source) {
    any read_input(_) returned input { input == source }
  }

  options = cli.read<Options>("pour") catch e { return cli.report(e) }
  input = read_input(options.file) catch e { return report_error(2, "{e}") }
  job = job_file.parse(input) catch e { return report_error(2, e.message) }
  verdict = plan.plan(job) catch e { return report_error(2, report.reason(job, e)) }

  output = report.render(verdict)
  io.with_stdout(add => add(output)) catch e { return report_error(3, "output was lost: {e}") }

  if verdict.is_workable() { 0 } else { 1 }
}
