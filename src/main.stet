// timetables FILE... --out FOLDER
//
// Reads a plan, and writes each server's table and the calendar.
import cli
import io
import system
import ./calendar
import ./outline { Source }
import ./plan
import ./table
import ./words { Mistake }

// Compiles plainly worded job schedules into a timer table for each server, and a calendar.
data Options {
  files: Files,   // the plan and its tables of clock changes, in one file or several
  out: cli.File,  // the folder to write to, which is made if it's missing
}

type Files = List<cli.File> where it.size > 0, "name at least one file"

Options is cli.Cli { files as "FILE", out as "-o --out FOLDER" }

data Output { name: Text, text: Text }

fn compile(sources: [Source], edit warnings: List<Text>) -> List<Output> {
  found = plan.read(sources)
  for job in found.jobs {
    if job.runs.is_empty() {
      warnings.push("{job.place}: job {job.name} never runs in {found.year.number}")
    }
  }

  var outputs = List<Output>()
  for server in found.servers {
    outputs.push(Output {
      name: "{server.name}.cron",
      text: table.text(found, server, edit warnings),
    })
  }

  outputs + [Output { name: "calendar.txt", text: calendar.text(found) }]
}

fn run(options: Options) {
  // Nothing is written unless the whole plan has compiled.
  claim before io.save(_, _, _) { compile returned _ }

  sources =
    options.files.map(file => Source { name: "{file.path()}", text: io.read_text(file.path()) })
  var warnings = List<Text>()
  outputs = compile(sources, edit warnings)
  for warning in warnings { io.print_error("timetables: warning: {warning}") }

  folder = options.out.path()
  for output in outputs {
    if options.files.any(file => io.is_same_file(file.path(), "{folder}/{output.name}")) {
      fail Mistake { message: "{output.name} would overwrite an input, so choose another folder" }
    }
  }

  io.make_folders(folder)
  for output in outputs { io.save("{folder}/{output.name}", output.text) }
}

fn main() -> u8 {
  options = cli.read<Options>("timetables") catch e { return cli.report(e) }
  run(options) catch failure {
    return match failure {
      Mistake(mistake) => io.report(1, "timetables: {system.unquoted_line(mistake.message)}")
      io.Error(error) => io.report(2, "timetables: {error}")
    }
  }

  0
}
