import ./refill { plan }
import ./tests/samples { day, lot, weekly }

expect batches([]) == []

test "only neighbors share a batch" {
  expect batches([3, 3, 9, 3].map(day)).map(batch => (batch.count, batch.expires))
    == [(2, day(3)), (1, day(9)), (1, day(3))]
}

test "pulls keep their first numbers, and the front is loaded deepest item first" {
  spiral = Spiral { capacity: 4, load_end: :front, items: [-1, 20, 0].map(day) }
  steps = steps_for(plan(spiral, [lot(1, expires: 1), lot(9, expires: 30)], weekly(1)))
  expect steps == Steps {
    pulls: [
      Pull { number: 1, expires: day(-1), reason: :expired },
      Pull { number: 3, expires: day(0), reason: :too_slow },
    ],
    load_end: :front,
    batches: [Batch { count: 2, expires: day(30) }, Batch { count: 1, expires: day(1) }],
  }
}
