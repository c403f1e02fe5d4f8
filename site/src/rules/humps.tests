import random
import ./board { Board }
import ./rigging { Rigging }
import ./samples { pile_at }

test "two humps are found, with the deepest valley between them" {
  pile = pile_at(2, [5, 15, 15, 5, 2, 0, 1, 7, 20, 25, 5])
  expect find_humps(pile) == Humps { left: 3, valley: 7, right: 10 }
}

test "humps against both walls count" {
  pile = pile_at(0, [50, 0, 0, 0, 0, 0, 0, 0, 0, 0, 0, 0, 0, 0, 0, 0, 50])
  expect find_humps(pile) is some(Humps { left: 0, right: 15, .. })
}

test "a notch, a shoulder or a few strays aren't a second hump" {
  expect find_humps(pile_at(5, [15, 35, 2, 33, 15])) is none
  expect find_humps(pile_at(5, [30, 30, 8, 7, 7, 9, 9])) is none
  expect find_humps(pile_at(5, [45, 46, 0, 0, 0, 5, 4])) is none
  expect find_humps(pile_at(5, [45, 45, 0, 0, 0, 5, 5])) is not none
}

test "a valley holds at most half as many as the lower hump" {
  expect find_humps(pile_at(5, [35, 35, 5, 5, 10, 10])) == Humps { left: 5, valley: 7, right: 9 }
  expect find_humps(pile_at(5, [35, 34, 6, 5, 10, 10])) is none
}

fn percent_with_two_humps(rigging: Rigging) -> Int {
  var rng = random.new(1)
  boards = List.filled_by(100, _ => Board(rigging, edit rng))
  boards.count(board => find_humps(board.heap()) is not none)
}

test "a roof usually makes two humps, but not always" {
  expect 85 <= percent_with_two_humps(:roof) < 100
  expect percent_with_two_humps(:slide) == 0
}
