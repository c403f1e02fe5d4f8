import ./feedback { judge }
import ./samples { landings_at, leaning, peak, pile_at }

test "the last beads are blamed only if they and the guess lean the same way" {
  leftward = pile_at(6, [25, 50, 25])
  expect judge_recency(leftward, peak(), landings_at(6, [5, 5])) == :followed(:left)
  expect judge_recency(leftward, peak(), landings_at(9, [5, 5])) == :resisted(:right)
  expect judge_recency(leftward, peak(), landings_at(7, [4, 4, 2])) == :typical
  expect judge_recency(pile_at(7, [30, 50, 20]), peak(), landings_at(6, [5, 5])) == :resisted(:left)
}

test "the last ten lean once they're 0.4 bins from the heap's center" {
  last_ten = landings_at(8, [10])
  expect judge(leaning(39), leaning(39), last_ten).recency == :typical
  expect judge(leaning(40), leaning(40), last_ten).recency == :resisted(:left)
  expect judge(leaning(-39), leaning(-39), last_ten).recency == :typical
  expect judge(leaning(-40), leaning(-40), last_ten).recency == :resisted(:right)
}

test "a sketch follows them once it leans 0.25 bins the same way" {
  (leftward, rightward) = (landings_at(7, [4, 6]), landings_at(8, [6, 4]))
  expect judge(leaning(-24), peak(), leftward).recency == :resisted(:left)
  expect judge(leaning(-25), peak(), leftward).recency == :followed(:left)
  expect judge(leaning(25), peak(), leftward).recency == :resisted(:left)
  expect judge(leaning(24), peak(), rightward).recency == :resisted(:right)
  expect judge(leaning(25), peak(), rightward).recency == :followed(:right)
  expect judge(leaning(-25), peak(), rightward).recency == :resisted(:right)
}
