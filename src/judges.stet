// Holds a limit on the total, as staff would work it out, against what the register does.
//
// An order that Python sends to the other side of a limit is followed both ways, and the function
// is refused if it doesn't end alike.
part of paths

// Who answers a comparison on the total. The register can only be asked about one order's total.
type Judge = staff_if_register_agrees | staff | register

// Cuts the box's totals into bands, in each of which the judge gives one answer.
fn Explorer.bands(self, open: OnTotal, box: Orders) -> List<Band> {
  if @judge == :register { return [open.comparison.as_python(box)] }

  by_hand = open.comparison.bands(box) catch e {
    fail Refusal { line: open.line, reason: explain(e) }
  }

  if @judge == :staff { return by_hand }

  strays = open.comparison.strays(by_hand, box)
  for stray in strays.boxes {
    order = @first_misled(stray) else continue
    fail for_order(open.line, wrong_side(open.comparison), @inputs, order)
  }

  if strays.gave_up { fail Refusal { line: open.line, reason: explain(:unclear) } }
  by_hand
}

// Returns an order that ends one way for staff and another on the register. A stray needn't, as in
// `total > 99 and tier == "pro"` for any other tier.
fn Explorer.first_misled(self, stray: Orders) -> List<Int>? {
  charged = Explorer { ..self, judge: :register }.paths_in(stray)
  quoted = Explorer { ..self, judge: :staff }.paths_in(stray) catch Refusal(_) {
    return stray.lowest()
  }

  charged
    .flat_map(
      real => quoted
        .filter(path => path.ending != real.ending)
        .filter_map(path => path.box.overlap(real.box)?.lowest())
    )
    .min()
}

fn wrong_side(comparison: Comparison) -> Text {
  culprit = if comparison.kinds().has(:float) {
    "floating-point error"
  } else {
    "keeping only {decimal_digits} digits"
  }

  "{culprit} puts the total on the wrong side of this limit"
}
