// Builds formulas from generated moves. Each test has a Menu of what its formulas may be made of.
import ./formulas { Formula }
import ./helpers { exact }
import ./numbers { Kind, Number, Operator }

// What a move does to the amount so far.
pub type Shape =
  | left  // The operand goes on its left.
  | right
  | floor  // It's at least the operand.
  | cap
  | there_and_back  // It's divided by the operand, and then multiplied by it.
  | with_own_share  // It meets itself times the operand.
  | twice           // It meets itself.
  | before_earlier  // It meets the amount from an earlier move.
  | after_earlier
  | before_step  // It meets one of its own steps.
  | round

// Each number picks from a list, and wraps around at its end.
pub data Move { shape: u8, operator: Operator, operand: u8, earlier: u8, mode: Round, places: u8 }

pub data Menu {
  start: Formula,
  operands: List<Formula>,
  shapes: List<Shape>,
  places: List<Int> = [0],
  max_moves: Size,
}

// Returns the nearest number of that kind.
pub fn number(kind: Kind, text: Str) -> Formula {
  Formula.of(Number.nearest(kind, exact(text)) else panic("too large"))
}

// Returns none if Python would raise an error for every order.
pub fn Menu.built_by(self, moves: [Move]) -> Formula? {
  var amounts: List<Formula> = [copy @start]
  for move in moves.first_items(@max_moves) { amounts.push(try @after(amounts, move)) }
  amounts.last()
}

// Makes one move, from the last of the amounts so far.
pub fn Menu.after(self, amounts: [Formula], move: Move) -> Formula? {
  last = amounts[amounts.size - 1]
  operator = move.operator
  operand = @operands[position(move.operand, @operands.size)]
  earlier = amounts[position(move.earlier, amounts.size)]
  match @shapes[position(move.shape, @shapes.size)] {
    :left => operand.combined(operator, last)
    :right => last.combined(operator, operand)
    :floor => last.combined(:most, operand)
    :cap => last.combined(:least, operand)
    :there_and_back => (try last.combined(:divide, operand)).combined(:multiply, operand)
    :with_own_share => last.combined(operator, try last.combined(:multiply, operand))
    :twice => last.combined(operator, last)
    :before_earlier => last.combined(operator, earlier)
    :after_earlier => earlier.combined(operator, last)
    :before_step => last.combined(operator, last.up_to(position(move.earlier, last.steps.size)))
    :round => last.rounded(move.mode, @places[position(move.places, @places.size)])
  }
}

fn position(pick: u8, size: Size) -> Size { Int(pick) % size }
