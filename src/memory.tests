// A scene has no memory limit, so what happens at the limit is tested by test/memory.py.
import tasks

test "requests that are saved at the same time each hold their own room, and then give it back" {
  totals = simulate(only: [], () => tasks.map([100, 20, 3], bytes => {
    _hold = Holds.hold(bytes)
    _ = tasks.sleep(1s)
    total = Holds.total()
    _ = tasks.sleep(1s)
    total
  }))

  expect totals.max() == 123
  expect Holds.total() == 0
}

test "a hold that's released twice frees only its own room" {
  first = Holds.hold(100)
  _second = Holds.hold(20)
  for _ in 0..2 { Holds.release(first.id) }
  expect Holds.total() == 20
}
