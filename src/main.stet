// timetables FILE... --out FOLDER
//
// Reads a plan, and writes each server's table and the calendar.
import cli
import io
import system
import ./calendar
import ./outline { Source }
import ./plan { Plan, Server }
import ./table
import ./warnings
import ./words { Mistake }

// Compiles plainly worded job schedules into a timer table for each server, and a calendar.
data Options {
  files: Files,   // the plan and its tables of clock changes, in one file or several
  out: cli.File,  // the folder to write to, which is made if it's missing
}

type Files = List<cli.File> where it.size > 0, "name at least one file"

Options is cli.Cli { files as "FILE", out as "-o --out FOLDER" }

data Output { name: Text, text: Text }

// Nothing is written unless the whole plan has compiled.
claim before io.save(_, _, _) { compile returned _ }
claim never uses files except [files.read, io.make_folders, io.save]

// There's a table for each server, under its own name, and one more file.
spec fn are_right(outputs: [Output], found: Plan) -> Bool {
  outputs.size == found.servers.size + 1
    and every at, server in found.servers { outputs[at].is_table_of(server, found) }
}

spec fn Output.is_table_of(self, server: Server, found: Plan) -> Bool {
  @name == "{server.name}.cron" and table.is_right(@text, found, server)
}

fn compile(sources: [Source], edit all_warnings: List<Text>) -> List<Output> {
  // The tables and the calendar are all of the same plan.
  claim if succeeds {
    plan.read(sources) returns found
      and are_right(result, found)
      and result[found.servers.size].text == calendar.text(found)
  }

  found = plan.read(sources)
  all_warnings.extend(warnings.about(found))

  var outputs = List<Output>()
  for done, server in found.servers {
    invariant outputs.size == done
    invariant every at, output in outputs { output.is_table_of(found.servers[at], found) }

    outputs.push(Output {
      name: "{server.name}.cron",
      text: table.text(found, server, edit all_warnings),
    })
  }

  outputs + [Output { name: "calendar.txt", text: calendar.text(found) }]
}

fn Options.path_of(self, output: Output) -> Path { "{@out.path()}/{output.name}" }

fn run(options: Options) {
  // Each text is saved under its own name.
  claim before io.save(path, saved, _) {
    any compile(_, _) returned outputs {
      outputs.any(output => output.text.bytes == saved and path == options.path_of(output))
    }
  }

  sources =
    options.files.map(file => Source { name: "{file.path()}", text: io.read_text(file.path()) })
  var all_warnings = List<Text>()
  outputs = compile(sources, edit all_warnings)
  for warning in all_warnings { io.print_error("timetables: warning: {warning}") }

  for output in outputs {
    if options.files.any(file => io.is_same_file(file.path(), options.path_of(output))) {
      fail Mistake { message: "{output.name} would overwrite an input, so choose another folder" }
    }
  }

  io.make_folders(options.out.path())
  for output in outputs { io.save(options.path_of(output), output.text) }
}

fn main() -> u8 {
  options = cli.read<Options>("timetables") catch e { return cli.report(e) }
  run(options) catch failure {
    return match failure {
      Mistake(mistake) => io.report(1, "timetables: {system.unquoted_line(mistake.message)}")
      io.Error(error) => io.report(2, "timetables: {error}")
    }
  }

  0
}
