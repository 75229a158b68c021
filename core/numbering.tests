import sim
import tasks

fn is_less(a: i8, b: i8) -> Bool { a < b }

test "an id's number is its rank among the distinct ids" (ids: List<i8>, wanted: i8) {
  (numbering, numbers) = number(ids, is_less)
  distinct = Set.of(ids).keys().sorted()
  expect numbering.ids == distinct
  expect numbering.ids_of(numbers) == ids
  expect numbering.find(wanted) == distinct.find(wanted)
  for index, id in ids { expect numbering.find(id) == numbers[index] }
}

fn is_at_most(a: Int, b: Int) -> Bool { a <= b }

test "an order that isn't strict is refused" {
  sim.allow_panics(1)
  expect tasks.isolated(() => number([1, 1], is_at_most).1) fails tasks.StopReport { .. }
}
