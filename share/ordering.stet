// Moving a ruling in the order. The page does this too, so that a move shows before it's saved.

// Returns the order with `id` just above `above`, or last if that's none. It's added if it wasn't
// there. Returns none if `above` isn't one of the other ids.
pub fn placed(order: [Text], id: Text, above: Text?) -> List<Text>? {
  // The others keep their order, and none is lost.
  claim if result is some(moved) {
    moved.filter(other => other != id) == order.filter(other => other != id)
  }

  // It's there just once, and in the place that was asked for.
  claim if result is some(moved) {
    moved.count(other => other == id) == 1
      and any at in 0..moved.size { moved[at] == id and moved.get(at + 1) == above }
  }

  claim (result is none) == (above is some(next) and (next == id or not order.has(next)))

  var others = order.filter(other => other != id)
  at = if above is some(next) { try others.find(next) } else { others.size }
  others.insert(at, id)
  others
}

expect placed(["a", "b", "c"], "c", "a") == some(["c", "a", "b"])
expect placed(["a", "b", "c"], "a", "c") == some(["b", "a", "c"])
expect placed(["a", "b", "c"], "a", none) == some(["b", "c", "a"])
expect placed(["a", "b"], "new", "b") == some(["a", "new", "b"])
expect placed(["a", "b"], "a", "gone") is none
expect placed(["a", "b"], "a", "a") is none

// A row has been dropped in a narrowed list, above the shown row `before` or else at the end. This
// returns the id that it goes above in the whole order, or none if it goes last. There may be
// hidden rows in the gap, and it passes as few of those as it can.
pub fn next_after_drop(order: [Text], shown: [Text], id: Text, before: Text?) -> Text? {
  was_at = order.find(id) else panic("a row that's shown is in the order")
  others = order.filter(other => other != id)
  gap_end = others.find_where(other => other == before) else others.size
  gap_start = others[..gap_end].find_last_where(other => shown.has(other)).map(at => at + 1) else 0
  others.get(was_at.clamp(gap_start, gap_end))
}

expect next_after_drop(["a", "b", "c", "d"], ["a", "c"], "a", none) == "d"
expect next_after_drop(["a", "b", "c"], ["a", "c"], "a", none) is none
