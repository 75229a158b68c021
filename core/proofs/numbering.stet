// Why sorting the mentions of ids, and then skipping the repeats, numbers them by rank.

part of numbering

spec fn are_in_place<Id: Copy + Owned>(mentions: [Mention<Id>], given: [Id], count: Int) -> Bool {
  mentions.size == count and count <= given.size and every index, mention in mentions {
    mention.index == index and identical(mention.id, given[index])
  }
}

// Whether there's one mention for each id that was given.
spec fn are_mentions<Id: Copy + Owned>(mentions: [Mention<Id>], given: [Id]) -> Bool {
  mentions.size == given.size
    and (every i, mention in mentions {
      mention.index < given.size
        and identical(mention.id, given[mention.index])
        and every earlier in 0..i { mentions[earlier].index != mention.index }
    })
    and every index in 0..given.size {
      any mention in mentions { mention.index == index }
    }
}

// Whether mentions are in order of their ids, and those that tie are in the order they were given.
spec fn are_sorted_stably<Id: Copy + Owned>(mentions: [Mention<Id>], before: Before<Id>) -> Bool {
  every i, mention in mentions {
    every earlier in 0..i {
      not before(mention.id, mentions[earlier].id)
        and (before(mentions[earlier].id, mention.id) or mentions[earlier].index < mention.index)
    }
  }
}

// What holds once the first `done` of the sorted mentions have their numbers.
spec fn are_numbered<Id: Copy + Owned>(
  sorted: [Mention<Id>],
  done: Int,
  distinct: [Id],
  numbers: [Size],
  given: [Id],
  before: Before<Id>,
) -> Bool {
  0 <= done <= sorted.size
    and (every number, id in distinct {
      is_first(id, given, before) and every lower in 0..number { before(distinct[lower], id) }
    })
    and (every i in 0..done {
      index = sorted[i].index
      index < numbers.size
        and numbers[index] < distinct.size
        and is_same(distinct[numbers[index]], sorted[i].id, before)
    })
    and (done == 0 or numbers[sorted[done - 1].index] == distinct.size - 1)
}

proof fn sorting_is_stable<Id: Copy + Owned>(
  sorted: [Mention<Id>],
  unsorted: [Mention<Id>],
  given: [Id],
  before: Before<Id>,
) {
  require are_in_place(unsorted, given, given.size) and is_permutation(sorted, unsorted)
  require if is_order(given, before) {
    sorted.sorted((a, b) => before(a.id, b.id))
      and keeps_ties(sorted, unsorted, (a, b) => before(a.id, b.id))
  }

  claim are_mentions(sorted, given)
  claim if is_order(given, before) { are_sorted_stably(sorted, before) }

  // The sort is stable, which is why the first spelling of an id is the one that's kept.
  if is_order(given, before) {
    prove every i, mention in sorted {
      every earlier in 0..i {
        before(sorted[earlier].id, mention.id) or sorted[earlier].index < mention.index
      }
    } by {
      tied_items_kept_order(sorted, unsorted, earlier, i, (a, b) => before(a.id, b.id))
    }
  }
}

// The next mention is the same as the last id so far, or else it's the first of a higher one.
proof fn next_mention<Id: Copy + Owned>(
  sorted: [Mention<Id>],
  done: Int,
  distinct: [Id],
  numbers: [Size],
  given: [Id],
  before: Before<Id>,
) {
  require is_order(given, before)
    and are_mentions(sorted, given)
    and are_sorted_stably(sorted, before)
  require are_numbered(sorted, done, distinct, numbers, given, before) and done < sorted.size
  require (done == 0) == (distinct.size == 0)

  spec id = sorted[done].id
  claim if distinct.last() is some(last) and not before(last, id) {
    is_same(last, id, before)
  } else {
    is_first(id, given, before)
      and not before(id, id)
      and every lower in distinct { before(lower, id) }
  }

  // A higher id is above all the mentions so far, so none that was given earlier ties with it.
  if done == 0 or before(distinct[distinct.size - 1], id) {
    prove every lower in distinct { before(lower, id) }
    prove every i in 0..done { before(sorted[i].id, id) }
    prove every earlier in 0..sorted[done].index { not is_same(given[earlier], id, before) }
  }
}

// Two of the given ids compare as their numbers do.
pub proof fn compare_two_given<Id: Copy + Owned>(
  id_numbering: Numbering<Id>,
  given: [Id],
  i: Int,
  j: Int,
  a: Int,
  b: Int,
) {
  require is_order(given, id_numbering.before) and id_numbering.is_of(given)
  require 0 <= i < given.size and id_numbering.is_number_of(a, given[i])
  require 0 <= j < given.size and id_numbering.is_number_of(b, given[j])
  claim id_numbering.before(given[i], given[j]) == (a < b)
}

// So does one of the given ids with one that the numbering kept.
pub proof fn compare_given_with_kept<Id: Copy + Owned>(
  id_numbering: Numbering<Id>,
  given: [Id],
  i: Int,
  a: Int,
  b: Int,
) {
  require is_order(given, id_numbering.before) and id_numbering.is_of(given)
  require 0 <= i < given.size
    and id_numbering.is_number_of(a, given[i])
    and 0 <= b < id_numbering.ids.size
  claim id_numbering.before(given[i], id_numbering.ids[b]) == (a < b)
    and id_numbering.before(id_numbering.ids[b], given[i]) == (b < a)
}
