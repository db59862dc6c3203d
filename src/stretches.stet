// Follows a long list's keys a stretch at a time, and decides when to go back to key by key.
//
// Going key by key makes a path for each. So neighbouring keys with the same item are joined into a
// stretch, and share a path as they would under a condition. That mustn't change the rows. Other
// code only reports what a run meets, and `gives_up` says whether the box has to start again.
part of values

// Keys, and the position of their item.
type Stretch { keys: Span, at: Size }

// How a box's long lists are looked up. A stretch has been joined on each axis that's listed.
pub type Lookups = by_stretch(List<Size>) | by_key

// The box has to be followed again, with these.
pub data Again { lookups: Lookups }

// What a run may meet that can come out differently for a stretch than for each of its keys.
pub type Event =
  | join(Size, Span)  // The box is about to stand for these keys, on that axis.
  | open_pick(read Formula, read Formula)  // Rows can't show which of these a min or max picks.
  | stop  // The function is refused, or needs a total.
  | price(read Formula)  // The run ends with this price.

// Fails with Again if the box has to be followed key by key.
pub fn Lookups.report(self, event: Event, box: Orders) {
  if self is :by_stretch(joined) and gives_up(event, joined, box) {
    fail Again { lookups: :by_key }
  }
}

fn gives_up(event: Event, joined: [Size], box: Orders) -> Bool {
  match event {
    // `Place.join` can only leave out the keys that have no order if each value is one key.
    :join(axis, keys) => box.is_factor(axis) and keys.high - keys.low != box.width(axis)

    // For one key, the pick may depend on just one range, and so make rows.
    :open_pick(a, b) =>
      (a.axes() + b.axes()).any(axis => joined.has(axis) and not box.is_single(axis))

    // What stops a stretch needn't stop any one of its keys.
    :stop => not joined.is_empty()

    // A rounding may have other words below zero, and so need a row for each end of a stretch.
    :price(formula) => joined.any(axis => not is_worded_alike(formula, axis, box))
  }
}

// Returns true if the price means the same at each end of the axis as it does all along it.
fn is_worded_alike(price: Formula, axis: Size, box: Orders) -> Bool {
  // The table's own unit isn't needed. It only adds a last rounding to the cent, which is the same
  // step for all three. In dollars that keeps the most places, so it hides the least.
  unit = Unit.dollars

  span = box.tight().spans[axis]
  var vocabulary = Vocabulary.new()
  meanings = [span, Span.of(span.low), Span.of(span.high)].map(
    part => Recipe.of(price, box.part(axis, part), unit, edit vocabulary).meaning()
  )
  meanings.all(meaning => meaning == meanings[0])
}

// Returns the position of the index's item. Of two for one key, that's the later.
fn Place.search(self, index: Index, listed: [Stretch], are_alike: fn(Size, Size) -> Bool) -> Size? {
  if @lookups is :by_stretch(joined) {
    // An index such as `quantity % 20` may cut a range into too many bands this way. Then no
    // stretch was joined, so there's none to give up, and just this lookup goes by key.
    { return @among(index, stretches(listed, are_alike), joined) } catch Refusal(_) {}
  }

  listed.last_where(each => @holds(index.amount, :equal, whole(each.keys.low)))?.at
}

fn stretches(listed: [Stretch], are_alike: fn(Size, Size) -> Bool) -> List<Stretch> {
  var sorted = listed.reversed(), joined = List<Stretch>()
  sorted.sort_by(each => each.keys.low)
  sorted.dedup_by(each => each.keys.low)
  for next in sorted {
    if edit joined.last() is some(last)
        and last.keys.high + 1 == next.keys.low
        and are_alike(last.at, next.at) {
      last.keys = Span { low: last.keys.low, high: next.keys.high }
    } else {
      joined.push(next)
    }
  }

  joined
}

fn Place.among(self, index: Index, sorted: [Stretch], joined: [Size]) -> Size? {
  passed = sorted.partition_point(each => @holds(index.amount, :above, whole(each.keys.high)))
  stretch = try sorted.get(passed)
  if @holds(index.amount, :below, whole(stretch.keys.low)) { return none }
  if not stretch.keys.is_single() { @join(index.amount.axes()[0], stretch.keys, joined) }
  stretch.at
}

// Lets the box stand for several keys.
fn Place.join(self, axis: Size, keys: Span, joined: [Size]) {
  @lookups.report(:join(axis, keys), @box)

  // A key that has no order with these totals would get no path, and so be in no row's cell.
  if @box.is_factor(axis) {
    spans = @box.occupied(axis)
    if spans != [@box.spans[axis]] { fail Split { axis, spans } }
  }

  if not joined.has(axis) { fail Again { lookups: :by_stretch(joined + [axis]) } }
}
