// Follows every branch of the pricing function that some order within the declared ranges takes.
//
// The function is run on a box of orders. Where they'd part ways, the box is cut up and the run
// starts again on each part. So a path that no order takes is never followed at all.
part judges

import ./bands { Band }
import ./boxes { Orders }
import ./inputs { Input, describe_order }
import ./numbers { decimal_digits }
import ./runs { Ending, Run }
import ./syntax { Program, Refusal }
import ./thresholds { Comparison }
import ./values { Again, Crash, Lookups, Misfit, OnTotal, Settled, Split, Value, explain }

// Every order in the box takes the same branches, and ends at that line.
pub data Path { box: Orders, line: Int, ending: Ending }

type Explorer {
  program: read Program,
  inputs: [Input],
  constants: [Value],
  judge: Judge = :staff_if_register_agrees,
}

type Pending { box: Orders, settled: List<Settled> = [], lookups: Lookups = :by_stretch([]) }

// The inputs have to have come from `inputs.bind`. Either every path's box has the same total, or
// none has one.
pub fn explore(program: Program, inputs: [Input]) -> List<Path> {
  constants = program.constants.map(Value.of_constant)
  Explorer { program, inputs, constants }.paths_in(Orders {
    spans: inputs.map(input => input.range),
  })
}

fn Explorer.paths_in(self, whole: Orders) -> List<Path> {
  var paths = List<Path>(), pending: List<Pending> = [Pending { box: whole }]
  while pending.pop() is some(next) {
    if next.box.is_empty() { continue }

    found = @advance(next, edit pending) catch e {
      match e {
        Again(again) => pending.push(Pending { ..next, lookups: again.lookups })
        OnTotal(open) => return @paths_in(with_total(whole, open))
        Refusal(refusal) => fail refusal
      }

      continue
    }

    if found is some(path) { paths.push(path) }
  }

  paths
}

// Returns the box's path, or else adds its parts to those that are pending. Fails with OnTotal if
// it needs a total and has none, and with Again if it has to be followed with other lookups.
fn Explorer.advance(self, next: Pending, edit pending: List<Pending>) -> Path? {
  @run_or_split(next, edit pending) catch e {
    if e is Refusal(_) | OnTotal(_) { next.lookups.report(:stop, next.box) }
    fail e
  }
}

fn Explorer.run_or_split(self, next: Pending, edit pending: List<Pending>) -> Path? {
  Pending { box, settled, lookups } = next
  run = Run {
    inputs: @inputs,
    helpers: @program.helpers,
    constants: @constants,
    box,
    settled,
    lookups,
  }

  (line, ending) = run.follow(@program.pricing) catch e {
    match e {
      Split(split) => for span in reverse split.spans {
        pending.push(Pending { ..next, box: box.part(split.axis, span) })
      }
      OnTotal(open) => {
        if box.total is none { fail open }

        for band in reverse @bands(open, box) {
          pending.push(Pending {
            box: box.part(box.last_axis(), band.span),
            settled: settled + [Settled { comparison: open.comparison, holds: band.holds }],
            lookups,
          })
        }
      }
      Crash(crash) =>
        fail for_order(crash.line, crash.reason, @inputs, crash.order else box.lowest())
      Misfit(misfit) => fail for_order(misfit.line, misfit.reason, @inputs, box.lowest())
      Again(_) | Refusal(_) => fail e
    }

    return none
  }

  Path { box, line, ending }
}

// Only a condition that rows couldn't otherwise show brings in a total. Then the search starts
// again, so that every condition on it goes by it.
fn with_total(declared: Orders, open: OnTotal) -> Orders {
  if [open.total.first, open.total.second].any(axis => declared.spans[axis].low < 0) {
    fail Refusal { line: open.line, reason: explain(:several_amounts) }
  }

  if not declared.can_search(open.total) {
    fail Refusal { line: open.line, reason: explain(:unclear) }
  }

  declared.with_total(open.total)
}

fn for_order(line: Int, reason: Str, inputs: [Input], order: [Int]) -> Refusal {
  Refusal { line, reason: "{reason}, for the order {describe_order(inputs, order)}" }
}
