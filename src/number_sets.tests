import random

test "two sets have one id exactly when they have the same members" (seed: u64) {
  var rng = random.new(seed), sets = NumberSets.new()
  numbers = List.filled_by(6, _ => rng.below(1 << rng.below(20)))
  var made: List<(SetId, Set<Int>)> = [(empty, Set())]
  for _ in 0..60 {
    (id, members) = made[rng.below(made.size)]
    number = numbers[rng.below(numbers.size)]
    made.push((sets.add(id, number), members.union(Set.of([number]))))
  }

  for (id, members) in made {
    for (other_id, others) in made { expect (id == other_id) == (members == others) }
  }
}

test "no two numbers are taken for each other" {
  var sets = NumberSets.new()
  ids = Set.of(List.filled_by(5000, number => sets.add(empty, number)))
  expect ids.size == 5000 and not ids.has(empty)
}
