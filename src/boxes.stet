// Boxes of orders, which are cut up until every order in one does the same thing.
import ./regions { Span }

// The orders whose value on every axis is in that axis's span.
pub data Orders { spans: List<Span> }

pub fn Orders.is_single(self, axis: Size) -> Bool { @spans[axis].is_single() }
pub fn Orders.width(self, axis: Size) -> i128 { @spans[axis].high - @spans[axis].low }

pub fn Orders.part(self, axis: Size, span: Span) -> Orders {
  var part = copy self
  part.spans[axis] = span
  part
}

// Returns the order with the earliest choices and the lowest values.
pub fn Orders.lowest(self) -> List<Int> { @spans.map(span => Int(span.low)) }
