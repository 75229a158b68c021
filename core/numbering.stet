// Numbers a user's ids by their rank, so that no number depends on the order they were given in.

part proofs/numbering

// Says whether one id comes strictly before another. Two ids are the same if neither does.
pub type Before<Id> = fn(Id, Id) -> Bool

// An id's number is its index in `ids`, which is ascending and has no repeats.
pub type Numbering<Id: Copy + Owned> { pub readonly ids: List<Id>, pub readonly before: Before<Id> }

type Mention<Id: Copy + Owned> { id: Id, index: Size }

// Returns the numbering of some ids, and the number of each. Repeats of an id share its number.
pub fn number<Id: Copy + Owned>(
  take ids: List<Id>,
  take before: Before<Id>,
) -> (Numbering<Id>, List<Size>) {
  claim identical(result.0.before, before)
  claim result.0.ids.size <= ids.size and result.1.size == ids.size
  claim every number in result.1 { number < result.0.ids.size }
  claim every number in 0..result.0.ids.size { result.1.has(number) }
  claim if is_order(ids, before) {
    result.0.is_of(ids) and every index, id in ids { result.0.is_number_of(result.1[index], id) }
  }

  claim never panics
  claim terminates

  spec given = ids
  var numbers = List<Size>.filled(ids.size, 0), mentions = List<Mention<Id>>()
  for index, id in take ids {
    invariant are_in_place(mentions, given, index)

    mentions.push(Mention { id, index })
  }

  spec unsorted = mentions
  mentions.sort_with((a, b) => before(a.id, b.id))
  spec sorted = mentions
  proof sorting_is_stable(sorted, unsorted, given, before)

  var distinct = List<Id>()
  for done, mention in take mentions {
    invariant every number in numbers { number == 0 or number < distinct.size }
    invariant every number in 0..distinct.size {
      any i in 0..done { numbers[sorted[i].index] == number }
    }

    invariant if is_order(given, before) {
      are_numbered(sorted, done, distinct, numbers, given, before)
    }

    is_repeat = distinct.last() is some(last) and not before(last, mention.id)
    proof if is_order(given, before) {
      next_mention(sorted, done, distinct, numbers, given, before)
    }

    if not is_repeat { distinct.push(mention.id) }
    numbers[mention.index] = distinct.size - 1
  }

  (Numbering { ids: distinct, before }, numbers)
}

// Refuses a comparison that doesn't tie an id with the one that has its number, or doesn't put it
// between that one's neighbors and after the lowest. Trying all the ids would take quadratic time.
pub fn Numbering.check_place(self, id: Id, number: Size) {
  require number < @ids.size
  claim @belongs_at(number, id)
  claim if @belongs_at(number, id) { refuse_order never called }

  @check_pair(id, number, @ids[number], number)
  if number > 0 { @check_pair(id, number, @ids[number - 1], number - 1) }
  if number + 1 < @ids.size { @check_pair(id, number, @ids[number + 1], number + 1) }

  // An order that wraps around can rise at every step, and still come back to where it began.
  if number > 1 { @check_pair(id, number, @ids[0], 0) }
}

// Refuses a comparison that doesn't order two ids as their numbers are, asked both ways round.
pub fn Numbering.check_pair(self, a: Id, a_number: Size, b: Id, b_number: Size) {
  if @before(a, b) != (a_number < b_number) or @before(b, a) != (b_number < a_number) {
    refuse_order()
  }
}

// This is a function so that claims can allow this one panic, and say when it happens.
pub fn refuse_order() -> never {
  panic(
    "the comparison isn't a consistent order: look for a NaN, and compare ids with < and not <="
  )
}

// Returns an id's number, by binary search.
pub fn Numbering.find(self, id: Id) -> Size? {
  claim if result is some(number) { number < @ids.size }
  claim if @can_place(id) {
    every number in 0..@ids.size { (result == number) == @is_number_of(number, id) }
  }

  claim never panics
  claim terminates

  at = @ids.partition_point(other => @before(other, id))
  if at < @ids.size and not @before(id, @ids[at]) { at } else { none }
}

pub fn Numbering.ids_of(self, numbers: [Size]) -> List<Id> {
  claim @are_ids_of(result, numbers)

  numbers.map(number => @ids[number])
}

// Whether a comparison is a consistent order of some ids, as a sort needs.
pub spec fn is_order<Id: Copy + Owned>(ids: [Id], before: Before<Id>) -> Bool {
  is_strict_weak_order(ids, (a, b) => before(a, b))
}

pub spec fn is_same<Id: Copy + Owned>(a: Id, b: Id, before: Before<Id>) -> Bool {
  not before(a, b) and not before(b, a)
}

// Whether an id is one of those given, and isn't the same as any before it.
pub spec fn is_first<Id: Copy + Owned>(id: Id, given: [Id], before: Before<Id>) -> Bool {
  any index, other in given {
    identical(other, id) and every earlier in 0..index { not is_same(given[earlier], id, before) }
  }
}

// Whether each of the given ids has one number, and each number has the id that was given first.
pub spec fn Numbering.is_of(self, given: [Id]) -> Bool {
  @is_ascending() and (every id in @ids { is_first(id, given, @before) }) and every id in given {
    any number in 0..@ids.size { @is_number_of(number, id) }
  }
}

pub spec fn Numbering.is_number_of(self, number: Int, id: Id) -> Bool {
  0 <= number < @ids.size and is_same(@ids[number], id, @before)
}

// Whether an id is the same as the one with this number, is strictly between its neighbors, and is
// strictly after the lowest, unless that's its own.
pub spec fn Numbering.belongs_at(self, number: Int, id: Id) -> Bool {
  @is_number_of(number, id)
    and (number == 0 or (@before(@ids[0], id) and not @before(id, @ids[0])))
    and (number == 0 or (@before(@ids[number - 1], id) and not @before(id, @ids[number - 1])))
    and (number == @ids.size - 1
      or (@before(id, @ids[number + 1]) and not @before(@ids[number + 1], id)))
}

pub spec fn Numbering.knows(self, id: Id) -> Bool {
  any number in 0..@ids.size { @is_number_of(number, id) }
}

// An id's number, if it has one and the comparison is consistent on it. The claims on a question
// say what's answered for that number, and that it fails if the numbering `lacks` the id.
pub spec fn Numbering.number_of(self, id: Id) -> Int? {
  claim if @can_place(id) {
    every number in 0..@ids.size { (result == number) == @is_number_of(number, id) }
  }

  if @can_place(id) { @ids.find_where(other => is_same(other, id, @before)) } else { none }
}

// Whether the comparison is consistent on an id, and ties it with none of these.
pub spec fn Numbering.lacks(self, id: Id) -> Bool { @can_place(id) and not @knows(id) }

pub spec fn Numbering.has_all(self, numbers: [Size]) -> Bool {
  every number in numbers { number < @ids.size }
}

// Whether a list has the id of each number, in the same order.
pub spec fn Numbering.are_ids_of(self, ids: [Id], numbers: [Size]) -> Bool {
  ids.size == numbers.size
    and every i, number in numbers { number < @ids.size and identical(ids[i], @ids[number]) }
}

pub spec fn Numbering.is_ascending(self) -> Bool {
  every number, id in @ids {
    every lower in 0..number { @before(@ids[lower], id) }
  }
}

// Whether the ids are in order, and the comparison is consistent on them and one more.
pub spec fn Numbering.can_place(self, id: Id) -> Bool {
  @is_ascending() and is_order(@ids + [id], @before)
}
