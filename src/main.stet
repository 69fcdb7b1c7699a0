// The command line: reads the files, and reports what went wrong.
import cli
import io
import scan
import system
import ./compiler
import ./declarations
import ./fixed
import ./inventory { OutOfIds }
import ./inventory_file
import ./runner
import ./script

// Compiles declarations of servers and networks to create, update and delete steps.
data Options { command: Command }

type Command =
  | plan(declarations: cli.File, Sources)   // print the script that makes the inventory as declared
  | apply(script: cli.FileOrDash, Sources)  // run a script on the inventory (- for standard input)

data Sources {
  inventory: cli.File,  // what exists now (an empty file if nothing does)
  fixed: cli.File,      // the properties that can't be changed in place
}

Options is cli.Cli { command as "COMMAND" }

Sources is cli.Cli {
  inventory as "-i --inventory FILE", fixed as "-f --fixed FILE"
}

table Trouble | exit_code: u8 {
  refused     | 1
  file_failed | 2
  output_lost | 3
}

data Failure { trouble: Trouble, message: Text }

// Parses a file's contents, and puts its name on any mistake.
fn parse_as<T: Owned, E>(
  name: Str,
  contents: [u8],
  parse: fn(Str) -> T fails scan.ParseError | E,
) -> T {
  text = contents.utf8() else fail Failure { trouble: :refused, message: "{name}: not UTF-8 text" }
  parse(text) catch scan.ParseError(e) {
    fail Failure { trouble: :refused, message: "{name}:{e.line}:{e.column}: {e.message}" }
  }
}

fn file_failure(error: io.Error) -> Failure {
  Failure { trouble: :file_failed, message: error.unquoted() }
}

fn load<T: Owned>(file: cli.File, parse: fn(Str) -> T fails scan.ParseError) -> T {
  contents = io.reader(file.path()).read_all() catch e { fail file_failure(e) }
  parse_as(file.text(), contents, parse)
}

fn plan(declared: cli.File, sources: Sources) {
  // Planning changes no file.
  claim never uses files except [files.read]

  // The script that's printed is the one that was rehearsed.
  claim before io.write_stdout(printed) {
    last compiler.compile returned text and printed == text.bytes
  }

  // It doesn't report success unless all of the script was printed.
  claim if succeeds { io.write_stdout returned _ }

  wanted = load(declared, text => declarations.parse(text))
  inventory = load(sources.inventory, text => inventory_file.parse(text))
  list = load(sources.fixed, text => fixed.parse(text))
  text = compiler.compile(wanted, inventory, list) catch e {
    fail Failure { trouble: :refused, message: "{e}" }
  }

  io.write_stdout(text) catch e {
    fail Failure { trouble: :output_lost, message: "the script is incomplete: {e}" }
  }
}

fn apply(source: cli.FileOrDash, sources: Sources) {
  // It writes only by one update, which saves all or nothing.
  claim never uses files except [files.read, io.update]
  claim io.update.calls.size <= 1

  // It doesn't say that a script was applied, by its log or by succeeding, unless that was saved.
  claim before io.write_stdout(_) { io.update returned _ }
  claim if succeeds { io.update returned _ }

  contents = io.reader_or_stdin(source.path()).read_all() catch e { fail file_failure(e) }
  steps = parse_as(source.text(), contents, text => script.parse(text))
  list = load(sources.fixed, text => fixed.parse(text))

  // The fingerprint is checked inside the update, so two runs can't both act on one inventory.
  var log = List<Text>()
  io.update(sources.inventory.path(), found => {
    // What's saved is what a script made of the file as it is now.
    claim if succeeds {
      last runner.apply_to_file(_, given, _) returned made
        and found is some(had)
        and given.bytes == had
        and result == made.contents.bytes
    }

    saved = found else fail io.error(sources.inventory.path(), :missing)
    applied = parse_as(
      sources.inventory.text(),
      saved,
      text => runner.apply_to_file(steps, text, list),
    ) catch e {
      match e {
        Failure(mistake) => fail mistake
        runner.Rejection(_) | OutOfIds(_) => {
          fail Failure { trouble: :refused, message: "nothing was applied: {e}" }
        }
      }
    }

    log = take applied.log
    (take applied.contents).into_bytes()
  }) catch io.Error(e) {
    fail file_failure(e)
  }

  lines = log.map(line => "{line}\n").join("")
  io.write_stdout("{lines}Applied {log.size.with_noun("step", "steps")}.\n") catch e {
    fail Failure {
      trouble: :output_lost,
      message: "the script was applied, but its log was lost: {e}",
    }
  }
}

fn main() -> u8 {
  options = cli.read<Options>("stepwise", reject_repeats: true) catch e { return cli.report(e) }
  match options.command {
    :plan(declared, sources) => plan(declared, sources)
    :apply(source, sources) => apply(source, sources)
  } catch failure {
    return io.report(failure.trouble.exit_code, "stepwise: {system.unquoted_line(failure.message)}")
  }

  0
}
