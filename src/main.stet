// pour [--truck NAME] [FILE]
//
// Reads a pour's description and prints its timetable, or one truck's sheet. Exits with 0 if the
// timetable is workable, 1 if it isn't, 2 if the input can't be used, and 3 if output was lost.
import cli
import io
import system
import ./job { Job }
import ./job_file
import ./plan
import ./report

// Schedules the mixing and the trucks for a layered concrete pour.
data Options {
  file: cli.FileOrDash?,  // the pour, as JSON (default: standard input)
  truck: cli.AnyText?,    // print only this truck's sheet, for its driver
}

Options is cli.Cli { file as "FILE", truck as "--truck NAME" }

fn read_input(file: cli.FileOrDash?) -> List<u8> { io.reader_or_stdin(file?.path()).read_all() }

// Prints the message on standard error, with any control characters escaped, and returns the code.
fn report_error(exit_code: u8, message: Str) -> u8 {
  io.report(exit_code, "pour: {system.unquoted_line(message)}")
}

spec fn names_no_truck(options: Options, job: Job) -> Bool {
  options.truck is some(name) and every truck in job.trucks { truck.name != name.text() }
}

fn main() -> u8 {
  // A script that looks only at the exit code is never told to pour from a timetable that fails.
  claim result != 0
    or cli.report called
    or any plan.plan(_, _) returned verdict { verdict.is_workable() }

  // Unless output is lost, it prints the verdict or the sheet that was asked for, and nothing else.
  // The exit code follows the verdict either way.
  claim if result != 3 {
    every plan.plan(_, _) returned verdict {
      (every cli.read<Options>(_) returned options {
        match options.truck {
          some(name) => io.printed() == report.sheet(verdict, name.text()).bytes
          none => io.printed() == report.render(verdict).bytes
        }
      }) and result == if verdict.is_workable() { 0 } else { 1 }
    }
  }

  // A sheet is never printed from a failing timetable until the dispatcher has been told what
  // fails.
  claim before io.with_stdout(_) {
    (any cli.read<Options>(_) returned options { options.truck is none })
      or any plan.plan(_, _) returned verdict {
        verdict.is_workable() or io.print_error(report.failure(verdict).trim_end()) called
      }
  }

  claim (result == 3) == io.with_stdout failed _
  claim before cli.report(_) { cli.read<Options> failed _ }

  // It gives no verdict only if it can't use the input, and then it prints nothing.
  claim cli.report called
    or plan.plan returned _
    or ((read_input failed _
        or job_file.parse failed _
        or (any cli.read<Options>(_) returned options {
          any job_file.parse(_) returned job { names_no_truck(options, job) }
        })
        or plan.plan failed _)
      and result == 2
      and io.printed() == "")

  // A misspelled name never gets a sheet that says it has no loads.
  claim before plan.plan(planned, _) {
    any cli.read<Options>(_) returned options { not names_no_truck(options, planned) }
  }

  // The pour that's planned is the one that was read.
  claim before plan.plan(planned, _) {
    any job_file.parse(_) returned job { job == planned }
  }

  claim before job_file.parse(source) {
    any read_input(_) returned input { input == source }
  }

  options = cli.read<Options>("pour") catch e { return cli.report(e) }
  input = read_input(options.file) catch e { return report_error(2, "{e}") }
  job = job_file.parse(input) catch e { return report_error(2, e.message) }
  truck = options.truck?.text()
  if truck is some(name) and not job.has_truck(name) {
    return report_error(2, "no truck is named \"{name}\"")
  }

  verdict = plan.plan(job) catch e { return report_error(2, report.reason(job, e)) }

  // A sheet has no heading, but the dispatcher still has to be told what fails.
  if truck is not none and not verdict.is_workable() {
    io.print_error(report.failure(verdict).trim_end())
  }

  output = if truck is some(name) { report.sheet(verdict, name) } else { report.render(verdict) }
  io.with_stdout(add => add(output)) catch e { return report_error(3, "output was lost: {e}") }

  if verdict.is_workable() { 0 } else { 1 }
}
