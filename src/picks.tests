import ./helpers { amount, apply, box_of, literal, span }

const cap = literal("100")

test "a tie goes to the left side, as in Python" {
  box = box_of([span(1, 500)])
  expect takes_right(amount(0), :least, cap, box) == :bands(0, [span(1, 100), span(101, 500)])
  expect takes_right(amount(0), :most, cap, box) == :bands(0, [span(1, 99), span(100, 500)])
}

test "the bounds settle a side only if every order picks it" {
  capped = apply(amount(0), :least, cap)  // Its steps are the amount, the cap and the min.
  expect settled_side(capped, 2, :as_python, box_of([span(1, 100)])) == 0
  expect settled_side(capped, 2, :as_python, box_of([span(100, 500)])) is none
  expect settled_side(capped, 2, :by_hand, box_of([span(1, 100)])) is none
  expect settled_side(capped, 2, :by_hand, box_of([span(100, 500)])) == 1
}

test "a pick is left out of a formula just where it's always the same" {
  floored = apply(amount(0), :most, cap)
  expect with_picks_made(floored, box_of([span(100, 500)])) == amount(0)
  expect with_picks_made(floored, box_of([span(1, 99)])) == cap
  expect with_picks_made(floored, box_of([span(1, 500)])) == floored
}
