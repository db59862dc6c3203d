// Looks up a key that may depend on the order, in a list, a set or a dict.
//
// A long one is searched by stretches of keys, as stretches.stet describes.
part of values

// So few keys take no time, and each of them then gets its own tries on the original.
const few_keys = 16

// A whole number that depends on one range at most, and the values that it may have in the box.
type Index { amount: Formula, reach: Span }

fn Place.is_inside(self, item: Value, holder: Value) -> Bool {
  match holder {
    :collection(_, keys) | :mapping(keys, _) => if @listed(item, keys) is some((index, listed)) {
      @search(index, listed, (_, _) => true) is not none
    } else {
      keys.any(each => @are_equal(item, each))
    }
    :text(text) if item is :text(part) => text.contains(part)
    else => fail @misfit("`in` isn't supported for these values")
  }
}

// If a dict lists a key twice, the last one counts.
fn Place.look_up(self, keys: [Value], items: [Value], key: Value) -> Value? {
  at = if @listed(key, keys) is some((index, listed)) {
    @search(index, listed, (a, b) => items[a] == items[b])
  } else {
    keys.find_last_where(each => @are_equal(key, each))
  }

  items[try at]
}

fn Place.item_at(self, items: [Value], position: Formula) -> Value {
  at = if items.size > few_keys and @index(position) is some(index) {
    var listed = List<Stretch>()
    if index.reach.overlap(Span { low: -items.size, high: items.size - 1 }) is some(keys) {
      for key in Int(keys.low)..=Int(keys.high) {
        listed.push(Stretch { keys: Span.of(key), at: key.floor_mod(items.size) })
      }
    }

    @search(index, listed, (a, b) => items[a] == items[b])
  } else {
    List
      .filled_by(items.size, each => each)
      .find_where(
        each => @holds(position, :equal, whole(each))
          or @holds(position, :equal, whole(each - items.size))
      )
  }

  items[at else fail @crash("an index is out of range")]
}

fn Place.index(self, amount: Formula) -> Index? {
  if amount.kinds != [:whole] or Set.of(amount.axes()).size > 1 { return none }

  bounds = try estimates.difference(amount, whole(0), @box)
  low = try bounds.low.rounded(:ceiling).to_i128()
  Index { amount, reach: Span { low, high: try bounds.high.rounded(:floor).to_i128() } }
}

// Returns the keys that an order may match, each as a stretch of its own. Returns none unless the
// list is long, and just one index depends on the order, as in `quantity` or `(tier, quantity)`.
fn Place.listed(self, key: Value, keys: [Value]) -> (Index, List<Stretch>)? {
  if keys.size <= few_keys { return none }

  is_tuple = key is :collection(:tuple, _)
  parts = if key is :collection(:tuple, items) { items.value[..] } else { [key] }
  slot = try parts.find_where(depends_on_order)
  :number(amount) = parts[slot] else return none
  if parts.count(depends_on_order) > 1 { return none }

  index = try @index(amount)
  var listed = List<Stretch>()
  for at, each in keys {
    part = if is_tuple { @part_beside(parts, slot, each) else continue } else { each }
    number = match part {
      :number(formula) => if formula.steps is [:constant(fixed)] {
        fixed.value.to_i128()
      } else {
        return none
      }
      :flag(flag) => some(if flag { 1 } else { 0 })
      else => none
    }

    if number is some(value) and index.reach.has(value) {
      listed.push(Stretch { keys: Span.of(value), at })
    }
  }

  (index, listed)
}

fn depends_on_order(value: Value) -> Bool {
  match value {
    :number(formula) => not formula.axes().is_empty()
    :collection(_, _) | :mapping(_, _) => true  // It may, at least.
    :text(_) | :flag(_) | :nothing => false
  }
}

// Returns what a listed tuple has in that slot, if its other parts are the same as these.
fn Place.part_beside(self, parts: [Value], slot: Size, listed: Value) -> read Value? {
  :collection(:tuple, others) = listed else return none
  if others.size != parts.size { return none }
  for at, part in parts {
    if at != slot and not @are_equal(part, others[at]) { return none }
  }

  others[slot]
}
