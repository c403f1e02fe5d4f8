import random
import ./board { Board }
import ./rigging { Rigging }
import ./samples { pile_at }

test "two humps are found, with the deepest valley between them" {
  pile = pile_at(2, [5, 15, 15, 5, 2, 0, 1, 7, 20, 25, 5])
  expect readings_of(pile) == [Humps { left: 3, valley: 7, right: 10 }]
}

test "humps against both walls count" {
  pile = pile_at(0, [50, 0, 0, 0, 0, 0, 0, 0, 0, 0, 0, 0, 0, 0, 0, 0, 50])
  expect readings_of(pile) == List.filled_by(12, i => Humps { left: 0, valley: 2 + i, right: 15 })
}

test "each tie between valleys or between the fullest pairs gives another reading" {
  pile = pile_at(2, [10, 10, 10, 0, 0, 0, 20, 30, 20])
  expect readings_of(pile).map(humps => (humps.left, humps.valley, humps.right))
    == [(2, 5, 8), (2, 5, 9), (3, 5, 8), (3, 5, 9), (2, 6, 8), (2, 6, 9), (3, 6, 8), (3, 6, 9)]
}

test "a notch, a shoulder or a few strays aren't a second hump" {
  expect readings_of(pile_at(5, [15, 35, 2, 33, 15])).is_empty()
  expect readings_of(pile_at(5, [30, 30, 8, 7, 7, 9, 9])).is_empty()
  expect readings_of(pile_at(5, [45, 46, 0, 0, 0, 5, 4])).is_empty()
  expect not readings_of(pile_at(5, [45, 45, 0, 0, 0, 5, 5])).is_empty()
}

test "a valley holds at most half as many as the lower hump" {
  expect readings_of(pile_at(5, [35, 35, 5, 5, 10, 10])) == [Humps { left: 5, valley: 7, right: 9 }]
  expect readings_of(pile_at(5, [35, 34, 6, 5, 10, 10])).is_empty()
}

fn percent_with_two_humps(rigging: Rigging) -> Int {
  var rng = random.new(1)
  boards = List.filled_by(100, _ => Board(rigging, edit rng))
  boards.count(board => not readings_of(board.heap()).is_empty())
}

test "a roof usually makes two humps, but not always" {
  expect 85 <= percent_with_two_humps(:roof) < 100
  expect percent_with_two_humps(:slide) == 0
}
