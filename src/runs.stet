// Runs the pricing function once, on a whole box of orders.
//
// A run only reaches an ending if they all go the same way. Otherwise it fails as the operation in
// values.stet did, and paths.stet decides what to try next.
import ./boxes { Orders }
import ./formulas { Formula }
import ./inputs { Input }
import ./regions { Span }
import ./syntax { Expression, Function, NoPrice, Refusal, Statement, Target }
import ./values { Crash, Lookups, Misfit, OnTotal, Place, Settled, Split, Value }

pub type Ending = price(Formula) | no_price(NoPrice)

pub data Run {
  inputs: [Input],
  helpers: [Function],
  constants: [Value],
  box: read Orders,
  settled: [Settled],
  lookups: read Lookups,
}

// A choice only splits the box when it's read, so one that doesn't matter on a path costs nothing.
type Variable = known(Value) | choice(Size)
type Locals = Map<Text, Variable>

type Returned { line: Int, value: Value }
type Raised { line: Int, reason: NoPrice }

// Returns the line at which every order in the box ends, and how.
pub fn Run.follow(self, pricing: Function) -> (Int, Ending) {
  var locals = Locals()

  for axis, input in @inputs {
    locals[input.name] = match input.values {
      :choices(_) => :choice(axis)
      :amounts(scale) => :known(:number(Formula.input(axis, scale)))
    }
  }

  returned = @call(pricing, locals) catch Raised(raised) {
    return (raised.line, :no_price(raised.reason))
  }

  ending: Ending = match returned.value {
    :number(price) => :price(price)
    :nothing => :no_price(NoPrice { error: "None" })
    else => fail Crash { line: returned.line, reason: "the result isn't a number" }
  }

  if ending is :price(price) { @lookups.report(:price(price), @box) }
  (returned.line, ending)
}

fn Run.call(self, function: Function, take arguments: Locals) -> Returned {
  var locals = arguments
  for parameter in function.parameters {
    if not locals.has(parameter.name) and parameter.default is some(default) {
      locals[parameter.name] = :known(@evaluate(default, locals))
    }
  }

  @block(function.body, edit locals) else Returned { line: function.line, value: :nothing }
}

fn Run.place(self, line: Int) -> Place {
  Place { line, box: @box, settled: @settled, lookups: @lookups }
}

// Returns none if the block ends without a `return`.
fn Run.block(self, body: [Statement], edit locals: Locals) -> Returned? {
  for statement in body {
    match statement.action {
      :assign(targets, expression) => {
        value = @evaluate(expression, locals)
        for target in targets { assign(target, value, statement.line, edit locals) }
      }
      :branch(arms) => {
        taken = arms.find_where(arm => @is_true(arm.condition, locals)) else continue
        if @block(arms[taken].body, edit locals) is some(returned) { return returned }
      }
      :decline(reason, parts) => {
        // A message that can't be followed does no harm, since it isn't shown.
        for part in parts {
          _ = @evaluate(part, locals) catch Refusal(_) | Misfit(_) | OnTotal(_) {}
        }

        fail Raised { line: statement.line, reason }
      }
      :give(expression) => return Returned {
        line: statement.line,
        value: @evaluate(expression, locals),
      }
    }
  }

  none
}

fn assign(target: Target, value: Value, line: Int, edit locals: Locals) {
  match target {
    :local(name) => locals[name] = :known(value)
    :unpack(targets) => {
      :collection(:tuple | :list, items) = value
        else fail Misfit { line, reason: "only a tuple or a list can be unpacked" }
      if items.size != targets.size {
        fail Crash { line, reason: "it unpacks the wrong number of values" }
      }

      for at, each in targets { assign(each, items[at], line, edit locals) }
    }
  }
}

fn Run.is_true(self, condition: Expression, locals: Locals) -> Bool {
  @place(condition.line).is_true(@evaluate(condition, locals))
}

fn Run.evaluate(self, expression: Expression, locals: Locals) -> Value {
  place = @place(expression.line)
  match expression.form {
    :constant(at) => @constants[at]
    :local(name) =>
      @read(locals.get(name) else fail place.crash("`{name}` is used before it's set"))
    :collection(shape, items) =>
      :collection(shape, Frozen.of(items.map(item => @evaluate(item, locals))))
    :mapping(pairs) => {
      var keys = List<Value>(), items = List<Value>()
      for (key, item) in pairs {
        keys.push(@evaluate(key, locals))
        items.push(@evaluate(item, locals))
      }

      :mapping(Frozen.of(keys), Frozen.of(items))
    }
    :arithmetic(operator, left, right) =>
      place.calculate(@evaluate(left, locals), operator, @evaluate(right, locals))
    :comparison(first, links) => {
      var left = @evaluate(first, locals)
      for (relation, next) in links {
        right = @evaluate(next, locals)
        if not place.relates(left, relation, right) { return :flag(false) }
        left = right
      }

      :flag(true)
    }
    :all_of(operands) => @first_that_is(false, operands, locals)
    :any_of(operands) => @first_that_is(true, operands, locals)
    :negation(operand) => :flag(not @is_true(operand, locals))
    :choose(condition, yes, no) => if @is_true(condition, locals) {
      @evaluate(yes, locals)
    } else {
      @evaluate(no, locals)
    }
    :helper(at, arguments) => {
      var passed = Locals()
      for (name, argument) in arguments { passed[name] = :known(@evaluate(argument, locals)) }
      @call(@helpers[at], passed).value
    }
    :builtin(builtin, arguments) =>
      place.call(builtin, arguments.map(each => @evaluate(each, locals)))
  }
}

// Python's `and` and `or` give the operand that settles them, or else the last.
fn Run.first_that_is(self, truth: Bool, operands: [Expression], locals: Locals) -> Value {
  for operand in operands[..operands.size - 1] {
    value = @evaluate(operand, locals)
    if @place(operand.line).is_true(value) == truth { return value }
  }

  @evaluate(operands[operands.size - 1], locals)
}

fn Run.read(self, variable: Variable) -> Value {
  match variable {
    :known(value) => value
    :choice(axis) => {
      span = @box.spans[axis]
      if span.is_single() { return Value.of_scalar(@inputs[axis].argument(span.low)) }
      fail Split {
        axis,
        spans: List.filled_by(Int(span.high - span.low) + 1, at => Span.of(span.low + at)),
      }
    }
  }
}
