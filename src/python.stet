// What only Python can do. python.py answers this port, in a new sandboxed process for each call.
import tasks
import ./syntax { Constant, Program, Refusal }

// What a call of the original function did. `other` has the repr of a result that's no Constant.
pub type Reply = returned(Constant) | raised(Text) | other(Text)

pub port Python {
  // Loads a file and reads one of its functions. The answer is none if there's no such function.
  // The time limit is for a file whose top level never finishes.
  read(source: [u8], function: Str) within 60s -> ok(Program?) | failed(Refusal)

  // Loads the file and calls the function once for each list of arguments, which go by `names`.
  call(source: [u8], function: Str, names: [Text], calls: [List<Constant>]) within forever
    -> ok(List<Reply>) | failed(Refusal)
}

pub type Trouble = no_such_function | no_answer

pub fn read(source: [u8], function: Str) -> Program {
  match finished(() => Python.read(source, function)) {
    :ok(program) => program else fail Trouble.no_such_function
    :failed(refusal) => fail refusal
    :timed_out | :canceled | :malformed => fail Trouble.no_answer
  }
}

pub fn call(source: [u8], function: Str, names: [Text], calls: [List<Constant>]) -> List<Reply> {
  claim if succeeds { result.size == calls.size }

  match finished(() => Python.call(source, function, names, calls)) {
    :ok(replies) => if replies.size == calls.size { replies } else { fail Trouble.no_answer }
    :failed(refusal) => fail refusal
    :timed_out | :canceled | :malformed => fail Trouble.no_answer
  }
}

// A call panics if its process ends, and the file can end it in ways that Python can't catch.
fn finished<R: Copy + Owned>(ask: concurrent fn() -> R) -> R {
  tasks.isolated(ask) catch tasks.StopReport(_) { fail Trouble.no_answer }
}
