type Member = Int where 0 <= it < capacity

fn expect_counts(things: [Size]) {
  set = Set.of(things)
  expect Group.of(things).size() == set.size
  expect Group.of(things).runs() == set.count(thing => not set.has(thing + 1))
}

test "a group counts its things and its rows as a plain set does" (things: List<Member>) {
  expect_counts(things.map(thing => Size(thing)))
}

test "a row carries on from one word to the next" {
  expect_counts([each(0, 62, 63), each(1, 63, 64), each(64, 65, 127)])
}
