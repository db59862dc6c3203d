// The part of Python that can become a table. python_side builds this from Python's own ast.
import ./numbers { Kind, Operator }

// Why a function can't become a table.
pub data Refusal { line: Int, reason: Text }

// Literals and the file's top-level values are kept apart, so that each is converted only once.
pub data Program { pricing: Function, helpers: List<Function>, constants: List<Constant> }

// A number is written as an exact decimal, since it may not fit in an Int.
pub type Constant =
  | number(Kind, Text)
  | text(Text)
  | flag(Bool)
  | nothing
  | collection(Shape, List<Constant>)
  | mapping(List<(Constant, Constant)>)

pub type Shape = tuple | list | set

pub data Function { line: Int, parameters: List<Parameter>, body: List<Statement> }
pub data Parameter { name: Text, default: Expression?, allows: Allows, is_decimal: Bool }

// What a parameter's annotation allows, apart from None. It's `anything` if that isn't known.
pub type Allows = only_text | no_text | anything

pub data Statement { line: Int, action: Action }

pub type Action =
  | assign(List<Target>, Expression)
  | branch(List<Arm>)  // The first arm whose condition is true is taken.
  | give(Expression)
  | decline(NoPrice, List<Expression>)  // These are parts of its message, which may crash.

// The error that the function raises on purpose, or "None" if it returns that. The message is empty
// unless it's written as a literal.
pub data NoPrice { error: Text, message: Text = "" }

pub type Target = local(Text) | unpack(List<Target>)
pub data Arm { condition: Expression, body: List<Statement> }

pub data Expression { line: Int, form: Form }

pub type Form =
  | constant(Size)
  | local(Text)
  | collection(Shape, List<Expression>)
  | mapping(List<(Expression, Expression)>)
  | arithmetic(Operator, Expression, Expression)
  | comparison(Expression, List<(Relation, Expression)>)
  | all_of(List<Expression>)
  | any_of(List<Expression>)
  | negation(Expression)
  | choose(Expression, Expression, Expression)  // The condition comes first.
  | builtin(Builtin, List<Expression>)
  | helper(Size, List<(Text, Expression)>)  // They're named, and in the order that's written.

pub type Relation =
  | equal
  | unequal
  | below
  | at_most
  | above
  | at_least
  | inside
  | outside
  | same
  | different

// A method's first argument is the value that it's called on. A rounding's others are the variables
// that its settings came from, which crash it if they aren't set.
pub type Builtin =
  | least
  | most
  | absolute
  | round(Round, Int)     // It rounds to that many places, and keeps the number's kind.
  | quantize(Round, Int)  // This is the same, but only a Decimal has it.
  | to_whole(Round)
  | convert(Kind)
  | decimal_of_str  // This is Decimal(str(x)).
  | subscript
  | get
  | in_range  // This is `x in range(low, high)`.
  | lower
  | upper
  | strip
  | starts_with
  | ends_with
