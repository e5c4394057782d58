fn whole(number: Int) -> Integer { Integer.from_int(number) }

fn sum(pairs: [(Size, Int)]) -> List<Coefficient> {
  pairs.map(((unknown, weight)) => Coefficient { unknown, weight: whole(weight) })
}

test "an unknown's weights are added up, and the others stay in order" {
  (left, right) = (sum([(0, 1), (2, 5), (7, 1)]), sum([(1, 1), (2, 3), (8, -1)]))
  expect combined(whole(2), left, whole(-3), right)
    == sum([(0, 2), (1, -3), (2, 1), (7, 2), (8, 3)])
}

test "a negative weight turns its unknown's range round" {
  expect range(sum([(0, 1), (1, -10)]), -8, 7) == Range { least: whole(-78), greatest: whole(87) }
}

expect [-129, -128, -2, -1, 0, 1, 127, 128].map(number => signed_bits(whole(number)))
  == [9, 8, 2, 1, 1, 2, 8, 9]
