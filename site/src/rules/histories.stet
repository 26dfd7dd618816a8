// What Undo and Redo can still reach once a cloth's blocks have been changed.
import extra/undo { History }
import ./benches { Bench }
import ./cloths { Cloth }

// The same steps either side of `now`, on the changed cloth. Each way, they stop short of the first
// that has a block which it doesn't offer.
pub fn carried_over(history: History<Bench>, now: Bench, cloth: Cloth) -> History<Bench> {
  var carried = History<Bench>.new()
  for step in reverse reachable(history, now, cloth, :past) { carried.record(step) }

  // Redo's steps can only be put in by making them, and taking them back.
  future = reachable(history, now, cloth, :future)
  var bench = now.on(cloth) else panic("a change of blocks lifts none")
  for step in future { carried.record(replace(edit bench, step)) }
  for _ in future { carried.undo(edit bench) }
  carried
}

type Direction = past | future

// The nearest step comes first.
fn reachable(history: History<Bench>, now: Bench, cloth: Cloth, way: Direction) -> List<Bench> {
  var rest = copy history, bench = copy now, steps = List<Bench>()
  while (if way == :past { rest.undo(edit bench) } else { rest.redo(edit bench) }) {
    steps.push(bench.on(cloth) else break)
  }

  steps
}
