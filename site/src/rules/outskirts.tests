import ./samples { BoardNumber, heap_of, pile_at }

// The outliers at each end of a heap that starts at bin 3. Its mirror image has to agree.
fn outliers_of(counts: [Int]) -> List<Int> {
  (heap, mirror) = (pile_at(3, counts), pile_at(3, counts.reversed()))
  found = outskirts_of(heap).map(stretch => heap.beads_in(stretch))
  expect outskirts_of(mirror).map(stretch => mirror.beads_in(stretch)) == found.reversed()
  found
}

test "a bin of four beads may hold outliers, but not one of five" {
  expect outliers_of([4, 96]) == [4]
  expect outliers_of([5, 95]).is_empty()
  expect outliers_of([1, 5, 94]) == [1]
  expect outliers_of([5, 0, 95]).is_empty()
}

test "each side may have eight outliers, but not nine" {
  expect outliers_of([4, 4, 84, 4, 4]) == [8, 8]
  expect outliers_of([4, 4, 1, 91]) == [8]
  expect outliers_of([3, 3, 3, 91]) == [6]
}

test "cut-off beads count in place of the thin edges, on either side" {
  expect outliers_of([1, 1, 3, 93, 2]) == [5, 2]
  expect outliers_of([1, 0, 3, 94, 2]) == [1]
  expect outliers_of([1, 0, 2, 0, 3, 92, 2]) == [3]
  expect outliers_of([1, 0, 3, 92, 2, 0, 2]) == [1, 2]
}

test "far-off beads may be in a bin of any height, and count along with cut-off ones" {
  expect outliers_of([5, 0, 0, 95]) == [5]
  expect outliers_of([9, 0, 0, 89, 2]) == [9]
  expect outliers_of([5, 0, 0, 6, 0, 0, 89]) == [11]
  expect outliers_of([5, 0, 0, 6, 0, 5, 0, 0, 84]) == [5]
  expect outliers_of([1, 0, 0, 2, 0, 97]) == [3]
  expect outliers_of([7, 0, 0, 91, 0, 2]) == [7, 2]
  expect outliers_of([7, 0, 0, 84, 0, 0, 9]) == [7, 9]

  // Ten on the right are a second hump, so the rule is off on the left too.
  expect outliers_of([7, 0, 0, 83, 0, 0, 10]).is_empty()
}

test "a heap against a wall has no outliers on that side" {
  expect outskirts_of(pile_at(0, [98, 2])) == [Stretch { start: 1, end: 17 }]
  expect outskirts_of(pile_at(16, [100])).is_empty()
}

// The number of outliers on each side of a real heap, and their first and last bins, counted
// from 1.
fn outliers_on_board(show: Int, board: BoardNumber, counts: [Int]) -> List<(Int, Int, Int)> {
  heap = heap_of(show, board)
  expect heap.counts == counts
  outskirts_of(heap).map(stretch => (heap.beads_in(stretch), stretch.start + 1, stretch.end))
}

test "up to 15 beads beyond two empty bins are all outliers, and a thin edge then isn't" {
  expect outliers_on_board(27, 2, [0, 2, 3, 4, 0, 0, 0, 0, 5, 15, 8, 20, 23, 12, 6, 2, 0])
    == [(9, 1, 8)]
  expect outliers_on_board(1406, 5, [0, 0, 0, 6, 10, 23, 15, 17, 9, 4, 1, 0, 0, 5, 3, 6, 1])
    == [(15, 12, 17)]
}

test "sixteen far-off beads aren't all outliers, and nor is a second hump" {
  expect outliers_on_board(475, 3, [1, 3, 0, 4, 4, 4, 0, 0, 0, 0, 3, 13, 35, 26, 5, 2, 0])
    == [(4, 1, 3)]
  expect outliers_on_board(296, 5, [0, 5, 5, 0, 0, 0, 2, 6, 7, 10, 27, 17, 14, 4, 3, 0, 0])
    == [(7, 14, 17)]
}
