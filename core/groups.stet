// A counting sort, which puts numbered items into numbered groups in linear time.

// The groups lie end to end in `members`. Group g runs from `starts[g]` up to `starts[g + 1]`.
pub data Groups { starts: List<Size>, members: List<Size> }

// Puts each item i in the group `keys[i]`. A group's members are in ascending order.
pub fn Groups.of(keys: [Size], group_count: Size) -> Groups {
  var sizes = List<Size>.filled(group_count, 0)
  for key in keys { sizes[key] += 1 }

  var starts: List<Size> = [0]
  for group, size in sizes { starts.push(starts[group] + size) }

  var next = copy starts, members = List<Size>.filled(keys.size, 0)
  for item, key in keys {
    members[next[key]] = item
    next[key] += 1
  }

  Groups { starts, members }
}

pub fn Groups.group(self, group: Size) -> [Size] { @members[@starts[group]..@starts[group + 1]] }
