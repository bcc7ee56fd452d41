// Compares a run of a program with a run of its flat version.
import scan
import ./machine { Ending, Run }

pub table Verdict | exit_code: u8 | summary: Str {
  same            | 0             | "The two versions behave the same."
  different       | 4             | "The two versions DIFFER, which is a bug in this compiler."
  undecided       | 5             | "Undecided: the two versions matched until they were stopped."
}

pub fn judge(original: Run, flat: Run) -> Verdict {
  claim (result == :different) == (original.output != flat.output or original.ending != flat.ending)
  claim (result == :same) == (result != :different and flat.ending is :finished | :faulted(_))

  // Both use up a budget at the same point, so even runs that were stopped have to match.
  if original.output != flat.output or original.ending != flat.ending { return :different }
  match original.ending {
    :finished | :faulted(_) => :same
    :out_of_steps | :out_of_stack => :undecided
  }
}

// Shows a run's output and its ending. `program` is the text that was run.
pub fn describe(run: Run, program: Str) -> Text {
  line = scan.position(program, run.stopped_at).line
  ending = match run.ending {
    :finished => "finished"
    :faulted(fault) => "error on line {line}: {fault.message()}"
    :out_of_steps => "stopped on line {line} by --max-steps"
    :out_of_stack => "stopped on line {line} by --max-depth"
  }

  "{run.output}[{ending}]\n"
}

test "runs are the same only if both ended, in the same way and with the same output" {
  done = Run { output: "1\n", ending: :finished }
  failed = Run { ..done, ending: :faulted(:overflow) }
  stopped = Run { ..done, ending: each(:out_of_steps, :out_of_stack) }
  expect judge(failed, Run { ..failed, stopped_at: 9 }) == :same
  expect judge(done, each(failed, stopped, Run { ..done, output: "2\n" })) == :different
  expect judge(stopped, stopped) == :undecided
}

expect describe(Run { output: "1\n", ending: :faulted(:division_by_zero), stopped_at: 2 }, "a\nb")
  == "1\n[error on line 2: division by zero]\n"
