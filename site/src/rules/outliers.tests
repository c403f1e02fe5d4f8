import ./outskirts { outskirts_of }
import ./pile { Stretch }
import ./samples { peak, pile_at }

test "outliers loom too large once five extra beads are drawn among them" {
  expect outskirts_of(peak()) == [Stretch { start: 0, end: 6 }, Stretch { start: 11, end: 17 }]
  expect judge_outliers(pile_at(5, [7, 10, 20, 27, 20, 10, 6]), peak()) == :inflated
  expect judge_outliers(pile_at(5, [6, 10, 20, 28, 20, 10, 6]), peak()) == :fair
  expect judge_outliers(pile_at(5, [1, 14, 20, 30, 20, 14, 1]), peak()) == :forgotten
}

test "among many outliers, it also takes half as many again" {
  heap = pile_at(6, [3, 3, 88, 3, 3])
  expect judge_outliers(pile_at(7, [17, 83]), heap) == :fair
  expect judge_outliers(pile_at(7, [18, 82]), heap) == :inflated
}

test "three or more outliers are forgotten if under a third of them are drawn" {
  expect judge_outliers(pile_at(8, [100]), pile_at(7, [2, 98])) == :fair
  expect judge_outliers(pile_at(8, [100]), pile_at(7, [3, 97])) == :forgotten
  expect judge_outliers(pile_at(7, [1, 99]), pile_at(7, [3, 97])) == :fair
  expect judge_outliers(pile_at(7, [1, 99]), pile_at(7, [4, 96])) == :forgotten
}

test "outliers that lie apart from the heap are judged by themselves" {
  heap = pile_at(2, [3, 3, 7, 22, 28, 11, 12, 7, 3, 0, 0, 1, 1, 2])
  expect outskirts_of(heap) == [Stretch { start: 11, end: 17 }]
  expect judge_outliers(pile_at(4, [20, 20, 20, 20, 10, 0, 0, 0, 0, 5, 5]), heap) == :inflated
  expect judge_outliers(pile_at(3, [6, 10, 20, 20, 20, 10, 7, 7]), heap) == :forgotten
}

test "outliers aren't blamed if there weren't any" {
  expect judge_outliers(pile_at(0, [10; 10]), pile_at(7, [25, 50, 25])) == :absent
}
