// A counting sort, which puts numbered items into numbered groups in linear time.

// The groups lie end to end in `members`. Group g runs from `starts[g]` up to `starts[g + 1]`.
pub data Groups { starts: List<Size>, members: List<Size> }

// Puts each item i in the group `keys[i]`. A group's members are in ascending order.
pub fn Groups.of(keys: [Size], group_count: Size) -> Groups {
  claim result.starts.size == group_count + 1 and result.members.size == keys.size
  claim every group in 0..group_count {
    every slot in result.starts[group]..result.starts[group + 1] {
      is_member(keys, result.members, slot, group)
    }
  }

  claim every item, key in keys {
    key < group_count
      and is_between(result.members, result.starts[key], result.starts[key + 1], item)
  }

  var sizes = List<Size>.filled(group_count, 0)
  for item, key in keys {
    invariant sizes.size == group_count
    invariant every i in 0..item { keys[i] < group_count }
    invariant every group, size in sizes { size == keys[..item].count_of(group) }

    sizes[key] += 1
  }

  var starts: List<Size> = [0]
  for group, size in sizes {
    invariant starts.size == group + 1
    invariant every g in 0..=group { starts[g] == keys.count(key => key < g) }
    invariant every g in 0..group { starts[g + 1] == starts[g] + sizes[g] }
    invariant every g in 0..=group {
      every h in 0..g { starts[h + 1] <= starts[g] }
    }

    proof count_through(keys, group)
    starts.push(starts[group] + size)
  }

  var next = copy starts, members = List<Size>.filled(keys.size, 0)
  for item, key in keys {
    invariant next.size == starts.size and members.size == keys.size
    invariant every group in 0..group_count {
      next[group] == starts[group] + keys[..item].count_of(group)
    }

    invariant every group in 0..group_count {
      every slot in starts[group]..next[group] { is_member(keys, members, slot, group) }
    }

    invariant every i in 0..item { is_between(members, starts[keys[i]], next[keys[i]], i) }

    prove every group in 0..group_count { next[group] <= starts[group + 1] }
    prove next[key] < starts[key + 1]
    members[next[key]] = item
    next[key] += 1
  }

  Groups { starts, members }
}

spec fn is_member(keys: [Size], members: [Size], slot: Int, group: Int) -> Bool {
  0 <= slot < members.size and members[slot] < keys.size and keys[members[slot]] == group
}

spec fn is_between(members: [Size], low: Int, high: Int, item: Int) -> Bool {
  any slot in low..high { 0 <= slot < members.size and members[slot] == item }
}

proof fn count_through(keys: [Size], group: Size) {
  claim keys.count(key => key < group + 1) == keys.count(key => key < group) + keys.count_of(group)
}
