// Makes one edge of all the listings whose ids have the same number.

import ./graph { Ends }

// One entry in a user's list of edges, with a number in place of its id and of each of its ends.
pub data Listing { edge: Size, a: Size, b: Size }

// All the listings, read in place from the numbers that their ids and their ends were given. Making
// a list of them would add about 5% to the time of an analysis.
pub data Listings { id_numbers: [Size], end_numbers: [Size] }
  where end_numbers.size == 2 * id_numbers.size

pub fn Listings.count(self) -> Size { @id_numbers.size }

pub fn Listings.at(self, index: Size) -> Listing {
  Listing { edge: @id_numbers[index], a: @end_numbers[2 * index], b: @end_numbers[2 * index + 1] }
}

// This edge was listed with different ends. Keeping the first would let the order of the listings
// decide what the graph is, and would silently drop what may be a real edge.
pub data Conflict { edge: Size }

// Returns each edge's ends, or fails with the lowest edge whose listings disagree about them. Every
// edge below `edge_count` has to be listed.
pub fn Listings.merge(self, edge_count: Size) -> List<Ends> fails Conflict {
  require every edge in @id_numbers { edge < edge_count }

  spec is_complete = @lists_all(edge_count)
  claim if succeeds { @are_first_ends(result, 0) and result.size == edge_count }
  claim if is_complete { fails == @has_conflict() }
  claim if fails Conflict { edge } { @is_lowest_conflict(edge) }
  claim never panics

  // Going backward leaves each edge as it was first listed.
  var ends = List.filled(edge_count, Ends { a: 0, b: 0 })
  for index in reverse 0..@count() {
    invariant ends.size == edge_count and @are_first_ends(ends, index)

    Listing { edge, a, b } = @at(index)
    ends[edge] = Ends { a, b }
  }

  // A graph with no repeats doesn't pay for the check.
  proof if is_complete and @count() == edge_count { listed_once(self) }
  if @count() == edge_count { return ends }

  var lowest_conflict = edge_count
  for index in 0..@count() {
    invariant lowest_conflict == edge_count
      or any i in 0..index { @at(i).edge == lowest_conflict and @conflicts(i) }
    invariant every i in 0..index {
      done = @at(i)
      done.edge >= lowest_conflict or done.joins(ends[done.edge].a, ends[done.edge].b)
    }

    Listing { edge, a, b } = @at(index)
    if ends[edge] != (Ends { a, b }) and ends[edge] != (Ends { a: b, b: a }) {
      lowest_conflict = min(lowest_conflict, edge)
    }
  }

  if lowest_conflict < edge_count { fail Conflict { edge: lowest_conflict } }
  ends
}

pub spec fn Listings.lists_all(self, edge_count: Int) -> Bool {
  every edge in 0..edge_count {
    any listed in @id_numbers { listed == edge }
  }
}

// Whether a listing has these two ends, either way round.
pub spec fn Listing.joins(self, a: Int, b: Int) -> Bool {
  (@a == a and @b == b) or (@a == b and @b == a)
}

// Whether a listing is of the same edge as one before it, but has different ends.
pub spec fn Listings.conflicts(self, index: Int) -> Bool {
  0 <= index < @count() and any earlier in 0..index {
    @at(earlier).edge == @at(index).edge and not @at(index).joins(@at(earlier).a, @at(earlier).b)
  }
}

pub spec fn Listings.has_conflict(self) -> Bool {
  any index in 0..@count() { @conflicts(index) }
}

pub spec fn Listings.is_lowest_conflict(self, edge: Int) -> Bool {
  (any index, listed in @id_numbers { listed == edge and @conflicts(index) })
    and every index, listed in @id_numbers { listed >= edge or not @conflicts(index) }
}

// Whether each edge has the ends of its first listing from `start` on, or zeros if there's none.
pub spec fn Listings.are_first_ends(self, ends: [Ends], start: Int) -> Bool {
  0 <= start and every edge, pair in ends {
    (pair.a == 0 and pair.b == 0 and every i in start..@count() { @id_numbers[i] != edge })
      or any first in start..@count() {
        @id_numbers[first] == edge
          and pair.a == @at(first).a
          and pair.b == @at(first).b
          and every earlier in start..first { @id_numbers[earlier] != edge }
      }
  }
}

// If there are as many edges as listings, no listing is left over to be a repeat.
proof fn listed_once(listings: Listings) {
  require listings.lists_all(listings.count())

  spec numbers = listings.id_numbers
  claim every index, edge in numbers {
    every earlier in 0..index { numbers[earlier] != edge }
  } by {
    if numbers[earlier] == edge {
      firsts =
        range_list(0, numbers.size).map(each => numbers.find_where(listed => listed == each) else 0)
      pigeonhole_in_range(firsts + [index], first => first, 0, numbers.size)
    }
  }
}
