import ./samples { second }

type Item = a | b | c

test "an item holds from the moment that it's listed until the moment that it isn't" {
  var history = History<Item> {}
  history.revise(Set.of([Item.a]), second(1))
  history.revise(Set.of([Item.b, Item.a]), second(2))
  history.revise(Set.of([Item.b]), second(3))
  history.revise(Set.of([Item.a, Item.b]), second(5))
  expect history.standing == Map.of_pairs([(Item.a, second(5)), (Item.b, second(2))])
  expect history.ended == [Ended { item: Item.a, since: second(1), until: second(3) }]
}

test "what held at any time is what the latest list had" (lists: List<List<Item>>, wanted: Item) {
  var history = History<Item> {}
  for index, list in lists { history.revise(Set.of(list), second(index)) }

  expect not history.any_held(second(-1), _ => true)
  for index, list in lists {
    for at in [second(index), second(index + 1) - 1us] {
      expect history.any_held(at, item => item == wanted) == list.has(wanted)
      expect Set.of(history.spans(at).map(span => span.item)) == Set.of(list)
    }
  }
}
