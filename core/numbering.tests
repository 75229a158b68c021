import ../tests/comparers { is_less }

test "an id's number is its rank among the distinct ids" (ids: List<i8>, wanted: i8) {
  (numbering, numbers) = number(ids, is_less)
  distinct = Set.of(ids).keys().sorted()
  expect numbering.ids == distinct
  expect numbering.ids_of(numbers) == ids
  expect numbering.find(wanted) == distinct.find(wanted)
  for index, id in ids { expect numbering.find(id) == numbers[index] }
}
