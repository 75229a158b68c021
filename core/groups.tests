type SmallKey = Int where 0 <= it < 5

test "a group has exactly the items with its key, in ascending order" (keys: List<SmallKey>) {
  groups = Groups.of(keys.map(key => Size(key)), 5)
  items = List.filled_by(keys.size, item => Size(item))
  for group in 0..5 {
    members = groups.members[groups.starts[group]..groups.starts[group + 1]]
    expect members == items.filter(item => keys[item] == group)
  }
}

expect Groups.of([], 0).members.is_empty()
