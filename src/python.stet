// What only Python can do. python.py answers this port, in a new sandboxed process for each call.
import ./syntax { Program, Refusal }

pub port Python {
  // Loads a file and reads one of its functions. The answer is none if there's no such function.
  // The time limit is for a file whose top level never finishes.
  read(source: [u8], function: Str) within 60s -> ok(Program?) | failed(Refusal)
}

pub type Trouble = no_such_function | no_answer

pub fn read(source: [u8], function: Str) -> Program {
  match Python.read(source, function) {
    :ok(program) => program else fail Trouble.no_such_function
    :failed(refusal) => fail refusal
    :timed_out | :canceled | :malformed => fail Trouble.no_answer
  }
}
