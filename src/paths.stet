// Follows every branch of the pricing function that some order within the declared ranges takes.
//
// The function is run on a box of orders. Where they'd part ways, the box is cut up and the run
// starts again on each part. So a path that no order takes is never followed at all.
import ./bands { Band }
import ./boxes { Orders }
import ./formulas { Formula }
import ./inputs { BadDeclaration, Input, describe_order }
import ./numbers { decimal_digits }
import ./recipes { Recipe, Unknowns }
import ./regions { Span }
import ./syntax { Expression, Function, NoPrice, Program, Refusal, Statement, Target }
import ./thresholds { Comparison }
import ./values {
  Again, Crash, Lookups, Misfit, OnTotal, Place, Settled, Split, Value, by_key, explain,
}

// Every order in the box takes the same branches, and ends at that line.
pub data Path { box: Orders, line: Int, ending: Ending }
pub type Ending = price(Formula) | no_price(NoPrice)

// A choice only splits the box when it's read, so one that doesn't matter on a path costs nothing.
type Variable = known(Value) | choice(Size)
type Locals = Map<Text, Variable>

// Who answers a comparison on the total. The register can only be asked about one order's total.
type Judge = staff_if_register_agrees | staff | register

type Explorer {
  program: read Program,
  inputs: [Input],
  constants: [Value],
  judge: Judge = :staff_if_register_agrees,
}

type Pending { box: Orders, settled: List<Settled> = [], lookups: Lookups = Lookups {} }

type Run {
  inputs: [Input],
  helpers: [Function],
  constants: [Value],
  box: read Orders,
  settled: [Settled],
  lookups: read Lookups,
}

type Returned { line: Int, value: Value }
type Raised { line: Int, reason: NoPrice }

// The inputs have to have come from `bind`. Either every path's box has the same total, or none has
// one.
pub fn explore(program: Program, inputs: [Input]) -> List<Path> {
  constants = program.constants.map(Value.of_constant)
  Explorer { program, inputs, constants }.paths_in(Orders {
    spans: inputs.map(input => input.range),
  })
}

fn Explorer.paths_in(self, whole: Orders) -> List<Path> {
  var paths = List<Path>(), pending: List<Pending> = [Pending { box: whole }]
  while pending.pop() is some(next) {
    if next.box.is_empty() { continue }

    found = @advance(next, edit pending) catch e {
      // What stops a stretch of keys needn't stop any one of them.
      if not next.lookups.joined.is_empty() {
        pending.push(Pending { ..next, lookups: by_key })
        continue
      }

      match e {
        OnTotal(open) => return @paths_in(with_total(whole, open))
        Refusal(refusal) => fail refusal
      }
    }

    path = found else continue
    if next.lookups.joined.all(axis => path.is_worded_alike(axis)) {
      paths.push(path)
    } else {
      pending.push(Pending { ..next, lookups: by_key })
    }
  }

  paths
}

// A rounding may have other words below zero, and so need a row for each end of a stretch.
fn Path.is_worded_alike(self, axis: Size) -> Bool {
  :price(formula) = @ending else return true
  span = @box.tight().spans[axis]
  var unknowns = Unknowns.new()
  meanings = [span, Span.of(span.low), Span.of(span.high)].map(
    part => Recipe.of(formula, @box.part(axis, part), :dollars, edit unknowns).meaning()
  )
  meanings.all(meaning => meaning == meanings[0])
}

// Returns the box's path, or else adds its parts to those that are pending. Fails with OnTotal if
// it needs a total, and has none.
fn Explorer.advance(self, next: Pending, edit pending: List<Pending>) -> Path? {
  Pending { box, settled, lookups } = next
  run = Run {
    inputs: @inputs,
    helpers: @program.helpers,
    constants: @constants,
    box,
    settled,
    lookups,
  }

  run.follow(@program.pricing) catch e {
    match e {
      Split(split) => for span in reverse split.spans {
        pending.push(Pending { ..next, box: box.part(split.axis, span) })
      }
      OnTotal(open) => {
        if box.total is none { fail open }

        for band in reverse @bands(open, box) {
          pending.push(Pending {
            box: box.part(box.last_axis(), band.span),
            settled: settled + [Settled { comparison: open.comparison, holds: band.holds }],
            lookups,
          })
        }
      }
      Again(again) => pending.push(Pending { ..next, lookups: again.lookups })
      Crash(crash) =>
        fail for_order(crash.line, crash.reason, @inputs, crash.order else box.lowest())
      Misfit(misfit) => fail for_order(misfit.line, misfit.reason, @inputs, box.lowest())
      Raised(raised) => return Path { box, line: raised.line, ending: :no_price(raised.reason) }
      Refusal(refusal) => fail refusal
    }

    return none
  }
}

// Only a condition that rows couldn't otherwise show brings in a total. Then the search starts
// again, so that every condition on it goes by it.
fn with_total(declared: Orders, open: OnTotal) -> Orders {
  if [open.total.first, open.total.second].any(axis => declared.spans[axis].low < 0) {
    fail Refusal { line: open.line, reason: explain(:several_amounts) }
  }

  if not declared.can_search(open.total) {
    fail Refusal { line: open.line, reason: explain(:unclear) }
  }

  declared.with_total(open.total)
}

fn Explorer.bands(self, open: OnTotal, box: Orders) -> List<Band> {
  if @judge == :register { return [open.comparison.as_python(box)] }

  by_hand = open.comparison.bands(box) catch e {
    fail Refusal { line: open.line, reason: explain(e) }
  }

  if @judge == :staff { return by_hand }

  strays = open.comparison.strays(by_hand, box)
  for stray in strays.boxes {
    order = @first_misled(stray) else continue
    fail for_order(open.line, wrong_side(open.comparison), @inputs, order)
  }

  if strays.gave_up { fail Refusal { line: open.line, reason: explain(:unclear) } }
  by_hand
}

// Returns an order that ends one way for staff and another on the register. A stray needn't, as in
// `total > 99 and tier == "pro"` for any other tier.
fn Explorer.first_misled(self, stray: Orders) -> List<Int>? {
  charged = Explorer { ..self, judge: :register }.paths_in(stray)
  quoted = Explorer { ..self, judge: :staff }.paths_in(stray) catch Refusal(_) {
    return stray.lowest()
  }

  charged
    .flat_map(
      real => quoted
        .filter(path => path.ending != real.ending)
        .filter_map(path => path.box.overlap(real.box)?.lowest())
    )
    .min()
}

fn wrong_side(comparison: Comparison) -> Text {
  culprit = if comparison.kinds().has(:float) {
    "floating-point error"
  } else {
    "keeping only {decimal_digits} digits"
  }

  "{culprit} puts the total on the wrong side of this limit"
}

fn for_order(line: Int, reason: Str, inputs: [Input], order: [Int]) -> Refusal {
  Refusal { line, reason: "{reason}, for the order {describe_order(inputs, order)}" }
}

// Fits the declared inputs to the function's parameters.
pub fn bind(pricing: Function, inputs: [Input]) -> List<Input> {
  var bound = List<Input>()
  for input in inputs {
    parameter = pricing.parameters.first_where(each => each.name == input.name)
      else fail BadDeclaration { message: "the function has no parameter named {input.name}" }
    bound.push(input.passed_to(parameter))
  }

  for parameter in pricing.parameters {
    if parameter.default is none and not inputs.any(input => input.name == parameter.name) {
      fail BadDeclaration { message: "declare the range or the choices of {parameter.name}" }
    }
  }

  bound
}

fn Run.follow(self, pricing: Function) -> Path {
  var locals = Locals()

  for axis, input in @inputs {
    locals[input.name] = match input.values {
      :choices(_) => :choice(axis)
      :amounts(scale) => :known(:number(Formula.input(axis, scale)))
    }
  }

  returned = @call(pricing, locals)
  ending: Ending = match returned.value {
    :number(price) => :price(price)
    :nothing => :no_price(NoPrice { error: "None" })
    else => fail Crash { line: returned.line, reason: "the result isn't a number" }
  }

  Path { box: @box, line: returned.line, ending }
}

fn Run.call(self, function: Function, take arguments: Locals) -> Returned {
  var locals = arguments
  for parameter in function.parameters {
    if not locals.has(parameter.name) and parameter.default is some(default) {
      locals[parameter.name] = :known(@evaluate(default, locals))
    }
  }

  @block(function.body, edit locals) else Returned { line: function.line, value: :nothing }
}

fn Run.place(self, line: Int) -> Place {
  Place { line, box: @box, settled: @settled, lookups: @lookups }
}

// Returns none if the block ends without a `return`.
fn Run.block(self, body: [Statement], edit locals: Locals) -> Returned? {
  for statement in body {
    match statement.action {
      :assign(targets, expression) => {
        value = @evaluate(expression, locals)
        for target in targets { assign(target, value, statement.line, edit locals) }
      }
      :branch(arms) => {
        taken = arms.find_where(arm => @is_true(arm.condition, locals)) else continue
        if @block(arms[taken].body, edit locals) is some(returned) { return returned }
      }
      :decline(reason, parts) => {
        // A message that can't be followed does no harm, since it isn't shown.
        for part in parts {
          _ = @evaluate(part, locals) catch Refusal(_) | Misfit(_) | OnTotal(_) {}
        }

        fail Raised { line: statement.line, reason }
      }
      :give(expression) => return Returned {
        line: statement.line,
        value: @evaluate(expression, locals),
      }
    }
  }

  none
}

fn assign(target: Target, value: Value, line: Int, edit locals: Locals) {
  match target {
    :local(name) => locals[name] = :known(value)
    :unpack(targets) => {
      :collection(:tuple | :list, items) = value
        else fail Misfit { line, reason: "only a tuple or a list can be unpacked" }
      if items.size != targets.size {
        fail Crash { line, reason: "it unpacks the wrong number of values" }
      }

      for at, each in targets { assign(each, items[at], line, edit locals) }
    }
  }
}

fn Run.is_true(self, condition: Expression, locals: Locals) -> Bool {
  @place(condition.line).is_true(@evaluate(condition, locals))
}

fn Run.evaluate(self, expression: Expression, locals: Locals) -> Value {
  place = @place(expression.line)
  match expression.form {
    :constant(at) => @constants[at]
    :local(name) =>
      @read(locals.get(name) else fail place.crash("`{name}` is used before it's set"))
    :collection(shape, items) =>
      :collection(shape, Frozen.of(items.map(item => @evaluate(item, locals))))
    :mapping(pairs) => {
      var keys = List<Value>(), items = List<Value>()
      for (key, item) in pairs {
        keys.push(@evaluate(key, locals))
        items.push(@evaluate(item, locals))
      }

      :mapping(Frozen.of(keys), Frozen.of(items))
    }
    :arithmetic(operator, left, right) =>
      place.calculate(@evaluate(left, locals), operator, @evaluate(right, locals))
    :comparison(first, links) => {
      var left = @evaluate(first, locals)
      for (relation, next) in links {
        right = @evaluate(next, locals)
        if not place.relates(left, relation, right) { return :flag(false) }
        left = right
      }

      :flag(true)
    }
    :all_of(operands) => @first_that_is(false, operands, locals)
    :any_of(operands) => @first_that_is(true, operands, locals)
    :negation(operand) => :flag(not @is_true(operand, locals))
    :choose(condition, yes, no) => if @is_true(condition, locals) {
      @evaluate(yes, locals)
    } else {
      @evaluate(no, locals)
    }
    :helper(at, arguments) => {
      var passed = Locals()
      for (name, argument) in arguments { passed[name] = :known(@evaluate(argument, locals)) }
      @call(@helpers[at], passed).value
    }
    :builtin(builtin, arguments) =>
      place.call(builtin, arguments.map(each => @evaluate(each, locals)))
  }
}

// Python's `and` and `or` give the operand that settles them, or else the last.
fn Run.first_that_is(self, truth: Bool, operands: [Expression], locals: Locals) -> Value {
  for operand in operands[..operands.size - 1] {
    value = @evaluate(operand, locals)
    if @place(operand.line).is_true(value) == truth { return value }
  }

  @evaluate(operands[operands.size - 1], locals)
}

fn Run.read(self, variable: Variable) -> Value {
  match variable {
    :known(value) => value
    :choice(axis) => {
      span = @box.spans[axis]
      if span.is_single() { return Value.of_scalar(@inputs[axis].argument(span.low)) }
      fail Split {
        axis,
        spans: List.filled_by(Int(span.high - span.low) + 1, at => Span.of(span.low + at)),
      }
    }
  }
}
