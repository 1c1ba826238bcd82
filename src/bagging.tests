fn change_of(grams: Int) -> Change {
  Change { began: Moment.epoch(), settled: Moment.epoch(), grams }
}

fn Bagging.place(edit self, kind: Kind, grams: Int) {
  @apply(change_of(grams), Move { added: [Thing { kind, grams }] })
}

test "the tally splits the scale's weight by what it is" {
  var bagging = Bagging.new()
  bagging.place(:bag, 70)
  bagging.place(:item(1), 500)
  bagging.place(:unscanned, 300)
  bagging.apply(change_of(-8), Move {})
  expect bagging.tally() == Tally { items: 500, bags: 70, unexplained: 292 }
  expect bagging.is_waiting(0) and not bagging.is_waiting(1)
}

test "a lifted item stays matched, and what it differs by is unexplained" {
  var bagging = Bagging.new()
  bagging.place(:item(0), 500)
  bagging.apply(change_of(-498), Move { lifted: [0] })
  expect bagging.tally() == Tally { items: 0, bags: 0, unexplained: 2 }
  expect not bagging.is_waiting(0)

  bagging.apply(change_of(501), Move { returned: [0] })
  expect bagging.tally() == Tally { items: 500, bags: 0, unexplained: 3 }
  expect bagging.things.size == 1
}

test "undoing a step leaves the books as they were" {
  var bagging = Bagging.new()
  bagging.place(:item(0), 500)
  bagging.place(:item(1), 700)
  bagging.apply(change_of(-698), Move { lifted: [1] })
  before = copy bagging

  bagging.apply(change_of(-503), Move { lifted: [0] })
  bagging.apply(change_of(-90), Move {
    added: [Thing { kind: :unidentified, grams: 90 }],
    lifted: [2],
  })

  bagging.apply(change_of(791), Move { returned: [1, 2] })
  for _ in 0..3 { bagging.undo() }
  expect bagging == before
}
