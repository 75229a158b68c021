// Numbers a user's ids by their rank, so that no number depends on the order they were given in.

// Says whether one id comes strictly before another. Two ids are the same if neither does.
pub type Before<Id> = fn(Id, Id) -> Bool

// An id's number is its index in `ids`, which is ascending and has no repeats.
pub type Numbering<Id: Copy + Owned> { pub readonly ids: List<Id>, before: Before<Id> }

type Mention<Id: Copy + Owned> { id: Id, index: Size }

// Returns the numbering of some ids, and the number of each. Repeats of an id share its number.
pub fn number<Id: Copy + Owned>(
  take ids: List<Id>,
  take before: Before<Id>,
) -> (Numbering<Id>, List<Size>) {
  // With `<=` for an order, each mention of a node would silently become a node of its own.
  if ids.first() is some(id) and before(id, id) {
    panic("an id can't come before itself, so compare ids with < and not <=")
  }

  var numbers = List<Size>.filled(ids.size, 0), mentions = List<Mention<Id>>()
  for index, id in take ids { mentions.push(Mention { id, index }) }
  mentions.sort_with((a, b) => before(a.id, b.id))

  var distinct = List<Id>()
  for mention in take mentions {
    is_repeat = distinct.last() is some(last) and not before(last, mention.id)
    if not is_repeat { distinct.push(mention.id) }
    numbers[mention.index] = distinct.size - 1
  }

  (Numbering { ids: distinct, before }, numbers)
}

// Returns an id's number, by binary search.
pub fn Numbering.find(self, id: Id) -> Size? {
  at = @ids.partition_point(other => @before(other, id))
  if at < @ids.size and not @before(id, @ids[at]) { at } else { none }
}

pub fn Numbering.ids_of(self, numbers: [Size]) -> List<Id> { numbers.map(number => @ids[number]) }

// Returns the lowest id whose number is in a list more than once.
pub fn Numbering.first_repeat(self, numbers: [Size]) -> Id? {
  var counts = List.filled(@ids.size, 0)
  for number in numbers { counts[number] += 1 }
  @ids[try counts.find_where(count => count > 1)]
}
