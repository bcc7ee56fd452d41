// flatten [FILE]
//
// Flattens a script's nested functions, explains each choice, and runs both versions.
import cli
import io
import scan
import system
import ./compare
import ./compiler { Compiled }
import ./explain { explain }
import ./machine { Budget }

type Part = flat | choices | runs

// Turns a script's nested functions into top-level ones, explains how, and runs both versions.
data Options {
  file: cli.FileOrDash?,  // the script, which is otherwise read from standard input
  only: Part?,  // print just this part
  max_steps: Size?,  // stop each run after N calls and turns of loops
  max_depth: Size = machine.default_depth,  // let each run have N unfinished calls
}

Options is cli.Cli { file as "FILE", only as "--only" }

fn report_error(exit_code: u8, message: Str) -> u8 {
  io.report(exit_code, "flatten: {system.unquoted_line(message)}")
}

// Each part is written as soon as it's ready, since the script may never end.
fn report(source: Str, compiled: Compiled, options: Options) -> u8 {
  budget = Budget { steps: options.max_steps, depth: options.max_depth }
  match options.only {
    some(:flat) => io.write_stdout(compiled.flat_text)
    some(:choices) => io.write_stdout(explain(source, compiled))
    some(:runs) => return report_runs(source, compiled, budget)
    none => {
      io.write_stdout("== Flat program ==\n{compiled.flat_text}\n")
      io.write_stdout("== Choices ==\n{explain(source, compiled)}\n")
      return report_runs(source, compiled, budget)
    }
  }

  0
}

fn report_runs(source: Str, compiled: Compiled, budget: Budget) -> u8 {
  // Success is only reported if the script and its flat version both ended, and did the same.
  claim if succeeds and result == 0 {
    any machine.run(script, _) returned first {
      any machine.run_flat(program, _) returned second {
        identical(script, compiled.script[..])
          and identical(program, compiled.flat[..])
          and first.output == second.output
          and first.ending == second.ending
          and first.ending is :finished | :faulted(_)
      }
    }
  }

  original = machine.run(compiled.script, budget)
  io.write_stdout("== Original run ==\n{compare.describe(original, source)}\n")
  flat = machine.run_flat(compiled.flat, budget)
  io.write_stdout("== Flat run ==\n{compare.describe(flat, compiled.flat_text)}\n")

  verdict = compare.judge(original, flat)
  io.write_stdout("{verdict.summary}\n")
  verdict.exit_code
}

fn main() -> u8 {
  options = cli.read<Options>("flatten") catch e { return cli.report(e) }
  bytes = io.reader_or_stdin(options.file?.path()).read_all() catch e {
    return report_error(2, "{e}")
  }

  text = bytes.utf8() else return report_error(1, "the script isn't UTF-8")

  // Comments and line numbers only know of LF. A string can't hold a line end, so none changes.
  source = text.trim_prefix("\u{feff}").replace("\r\n", "\n").replace("\r", "\n")
  compiled = compiler.compile(source) catch mistake {
    place = scan.position(source, mistake.at)
    return report_error(1, "line {place.line}, column {place.column}: {mistake.message}")
  }

  report(source, compiled, options) catch e { report_error(3, "the output is incomplete: {e}") }
}
