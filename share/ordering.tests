test "a drop gives the order that was shown, and passes as few hidden rows as it can" (
  is_hidden: [Bool; 6],
) {
  order: List<Text> = ["a", "b", "c", "d", "e", "f"]
  shown = order.filter(id => not is_hidden[position(order, id)])
  for id in shown {
    for gap in 0..shown.size {
      wanted = with_row_at(shown, id, gap)
      orders = List.filled_by(order.size, at => with_row_at(order, id, at))
      nearest = orders
        .filter(moved => moved.filter(other => shown.has(other)) == wanted)
        .min_by(moved => (position(moved, id) - position(order, id)).abs())

      expect placed(order, id, next_after_drop(order, shown, id, wanted.get(gap + 1))) == nearest
    }
  }
}

fn position(rows: [Text], id: Text) -> Int { rows.find(id) else panic("the row is in the list") }

fn with_row_at(rows: [Text], id: Text, at: Int) -> List<Text> {
  var others = rows.filter(other => other != id)
  others.insert(at, id)
  others
}
