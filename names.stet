// Finds jobs by their names.
import ./input { Refusal }

// Returns the position of each item by its name, and refuses the first name that's repeated.
pub fn positions_by_name<T>(items: [T], name_of: pure fn(T) -> Str) -> Map<Text, Int> {
  claim never panics
  claim succeeds == every at, item in items {
    every earlier in 0..at { name_of(items[earlier]) != name_of(item) }
  }

  claim if fails { fails :duplicate_name(_) }
  claim if succeeds {
    (every name, at in result { 0 <= at < items.size and name_of(items[at]) == name })
      and every at, item in items { result.get(name_of(item)) == at }
  }

  var positions = Map<Text, Int>()
  for at, item in items {
    invariant positions.size == at
    invariant every name, known in positions { 0 <= known < at and name_of(items[known]) == name }
    invariant every known in 0..at { positions.get(name_of(items[known])) == known }

    positions[name_of(item)] = at
    if positions.size == at { fail Refusal.duplicate_name(name_of(item)) }
  }

  positions
}

// Returns the positions of the jobs with these names, in ascending order and with no repeats.
pub fn positions_of(names: [Text], positions: Map<Text, Int>) -> List<Int> {
  claim succeeds == every name in names { positions.has(name) }
  claim if fails { fails :unknown_predecessor(_) }
  claim if succeeds {
    (every name in names { result.has(positions[name]) }) and every at in result {
      any name in names { positions[name] == at }
    }
  }

  var found = names.map(name => positions.get(name) else fail Refusal.unknown_predecessor(name))
  found.sort()
  found.dedup()
  found
}
