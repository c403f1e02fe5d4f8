import ./board { Board, boards_for_show, mirrored_board }
import ./feedback { judge }
import ./humps { readings_of }
import ./pile { Bin, Pile }
import ./samples { bell, board_of, guesses_and_heaps, mirror_of, pile_at, pile_from }

// The score of a sketch that starts at `first_bin`, and its finding on one topic.
fn review_of(board: Board, sketch: [Int], first_bin: Int = 0, topic: Topic = :shape) -> Text {
  outcome = Outcome(pile_at(first_bin, sketch), board)
  findings = findings_for(outcome)
  expect findings.map(finding => finding.topic) == [Topic.shape, :outliers, :recency]
  finding = findings[Int(topic)]
  mark = if finding.is_fault { "✗" } else { "✓" }
  "{outcome.score()} {mark} {finding.title}. {finding.detail}"
}

// The third heap of show 1 is 1 6 13 4 8 0 4 7 9 25 16 4 3, from bin 2. Its center is at 8.86.
test "a finding about the shape gives its evidence" {
  board = board_of(1, 3)
  expect review_of(board, [30, 40, 30], first_bin: 10)
    == "234 ✗ You missed a second hump. 32 beads piled up on the left, where you drew 0."
  expect review_of(board, [45, 45, 0, 0, 0, 3, 7], first_bin: 3)
    == "486 ✗ You missed a second hump. 64 beads piled up on the right, where you drew 7."
  expect review_of(board, [10; 10], first_bin: 4)
    == "90 ✗ You blurred two humps into one. 4 beads fell in the valley, where you drew 20."
  expect review_of(board, [50, 0, 0, 0, 0, 0, 0, 0, 0, 50])
    == "436 ✗ You drew it too far left. Your center was 4.4 bins from the real one."
}

test "no word is said about humps unless the heap has two" (number: u16, bins: List<Bin>) {
  for board in boards_for_show(number) {
    if not readings_of(board.heap()).is_empty() { continue }
    for finding in findings_for(Outcome(pile_from(bins), board)) {
      expect not finding.title.contains("hump") and not finding.detail.contains("hump")
    }
  }
}

// On average, a bead of the first heap of show 1 is 1.46 bins from its center.
test "a finding about the width gives both widths" {
  expect review_of(board_of(1, 1), [10; 10], first_bin: 2)
    == "102 ✗ You drew it too wide. Your average bead was 2.5 bins from its center, against 1.5 bins in the heap."
}

test "a perfect guess has no faults" (number: u16) {
  for board in boards_for_show(number) {
    outcome = Outcome(board.heap(), board)
    expect rating(outcome.score()) == "Perfect"
    expect not findings_for(outcome).any(finding => finding.is_fault)
  }
}

// The first heap of show 1 is 2 8 15 22 19 16 8 8 2 from bin 3. Its center is at 6.8, and that of
// its last ten at 6.2.
test "a good likeness is praised, and a spike is told what it left out" {
  board = board_of(1, 1)
  expect Topic.all.map(topic => review_of(board, bell().counts, topic: topic)) == [
    "28 ✓ You caught the broad shape. Its center and its width were both about right.",
    "28 ✓ The outliers didn't loom large. 4 beads strayed to the outskirts, where you drew 8.",
    "28 ✓ The last ten beads didn't sway you. They fell 0.6 bins to the left on average, but you didn't chase them.",
  ]
  expect review_of(board, [100], first_bin: 7)
    == "148 ✗ You drew it too narrow. Your average bead was 0.0 bins from its center, against 1.5 bins in the heap."
  expect review_of(board, [100], first_bin: 7, topic: :outliers)
    == "148 ✗ The outliers slipped your mind. 4 beads strayed to the outskirts, where you drew 0."
  expect review_of(board, [100], first_bin: 9)
    == "244 ✗ You drew it too far right. Your center was 2.2 bins from the real one."
}

test "a hump isn't missed if one of the deepest valleys leaves it on its own side" {
  board = board_of(150, 4)
  expect board.heap().counts == [2, 6, 4, 0, 0, 0, 0, 0, 2, 3, 17, 17, 19, 13, 6, 7, 4]
  sketch = [0, 0, 2, 6, 4, 0, 0, 0, 2, 3, 17, 17, 19, 13, 6, 7, 4]
  review = "24 ✓ You caught the broad shape. Its center and its width were both about right."
  expect review_of(board, sketch) == review
  expect review_of(mirrored_board(board), sketch.reversed()) == review
}

test "both humps are caught if the sketch dips at any of the deepest valleys" {
  board = board_of(122, 5)
  expect board.heap().counts == [0, 0, 0, 6, 6, 9, 2, 0, 2, 6, 14, 28, 18, 8, 1, 0, 0]
  sketch = [0, 0, 0, 0, 6, 6, 9, 2, 2, 6, 14, 28, 18, 8, 1, 0, 0]
  review = "23 ✓ You caught both humps. 2 beads fell in the valley, where you drew 4."
  expect review_of(board, sketch) == review
  expect review_of(mirrored_board(board), sketch.reversed()) == review
}

test "a sketch dug too deep if the heap fills any of its deepest valleys" {
  board = board_of(1, 1)
  sketch = [15, 15, 0, 0, 0, 0, 0, 0, 20, 30, 20, 0, 0, 0, 0, 0, 0]
  expect review_of(board, sketch)
    == "225 ✗ You dug too deep a valley. 10 beads fell in the valley, where you drew 0."

  // The leftmost such valley is named, which in the mirror is at the gap's other end.
  expect review_of(mirrored_board(board), sketch.reversed())
    == "225 ✗ You dug too deep a valley. 41 beads fell in the valley, where you drew 0."
}

test "two humps of the wrong sizes are told where their center is, unless one is left out" {
  board = board_of(0, 3)
  expect board.heap().counts == [0, 0, 4, 21, 29, 15, 9, 0, 0, 0, 0, 0, 5, 7, 9, 1, 0]
  expect review_of(board, [0, 0, 5, 12, 16, 12, 5, 0, 0, 0, 0, 5, 12, 16, 12, 5, 0])
    == "244 ✗ You drew it too far right. Your center was 2.4 bins from the real one."
  expect review_of(board, [0, 0, 5, 27, 37, 19, 12, 0, 0, 0, 0, 0, 0, 0, 0, 0, 0])
    == "202 ✗ You missed a second hump. 22 beads piled up on the right, where you drew 0."
}

test "both humps are praised only while the center is under 0.6 bins off" {
  board = board_of(0, 4)
  expect board.heap().counts == [0, 0, 9, 12, 10, 15, 4, 0, 0, 1, 9, 17, 19, 3, 1, 0, 0]
  expect review_of(board, [0, 0, 0, 21, 10, 15, 4, 0, 0, 0, 1, 9, 17, 19, 3, 1, 0])
    == "59 ✓ You caught both humps. 0 beads fell in the valley, where you drew 0."
  expect review_of(board, [0, 0, 0, 20, 11, 15, 4, 0, 0, 0, 1, 9, 17, 19, 3, 1, 0])
    == "60 ✗ You drew it too far right. Your center was 0.6 bins from the real one."
}

test "two humps that are too far apart are too wide, but a narrow mound still blurs them" {
  board = board_of(0, 4)
  expect review_of(board, [0, 9, 12, 10, 15, 4, 0, 0, 0, 0, 1, 9, 17, 19, 3, 1, 0])
    == "100 ✗ You drew it too wide. Your average bead was 4.7 bins from its center, against 3.7 bins in the heap."
  expect review_of(board, [0, 0, 2, 4, 7, 10, 13, 14, 14, 13, 10, 7, 4, 2, 0, 0, 0])
    == "164 ✗ You blurred two humps into one. 0 beads fell in the valley, where you drew 28."
}

fn headline(guess: Pile, heap: Pile) -> Text { shape_title(judge(guess, heap, []).shape) }

test "a mirror image gets the same headline, with left and right swapped" (show: u16) {
  for (guess, heap) in guesses_and_heaps(show) {
    words = headline(guess, heap)
    (side, other) = if words.contains("left") { ("left", "right") } else { ("right", "left") }
    expect headline(mirror_of(guess), mirror_of(heap)) == words.replace(side, other)
  }
}

test rating {
  1   => "Uncanny"
  25  => "Uncanny"
  26  => "Sharp-eyed"
  50  => "Sharp-eyed"
  51  => "A good likeness"
  90  => "A good likeness"
  91  => "A little hazy"
  160 => "A little hazy"
  161 => "The beads fooled you"
}

test "seven beads beyond four empty bins are outliers, though five are in one bin" {
  (board, heap) = (board_of(229, 3), [0, 5, 2, 0, 0, 0, 0, 1, 11, 14, 18, 14, 19, 8, 8, 0, 0])
  too_many = [0, 15, 15, 0, 0, 0, 0, 1, 8, 11, 14, 11, 13, 6, 6, 0, 0]
  too_few = [0, 0, 0, 0, 0, 0, 0, 4, 12, 16, 18, 18, 16, 10, 6, 0, 0]
  expect board.heap().counts == heap
  expect review_of(board, too_many, topic: :outliers)
    == "214 ✗ Rare outliers loomed too large. 7 beads strayed to the outskirts, where you drew 30."
  expect review_of(board, too_few, topic: :outliers)
    == "54 ✗ The outliers slipped your mind. 7 beads strayed to the outskirts, where you drew 0."
  expect review_of(board, heap, topic: :outliers)
    == "0 ✓ The outliers didn't loom large. 7 beads strayed to the outskirts, where you drew 7."
}

const different =
  "✗ You drew a different shape. Its center and its width were about right, but its outline wasn't."

test "two humps in the wrong places get no tick, though the center and the width match" {
  expect review_of(board_of(85, 3), [0, 0, 0, 0, 3, 11, 21, 16, 6, 1, 0, 0, 0, 5, 18, 16, 3])
    == "257 {different}"
  expect review_of(board_of(101, 2), [0, 0, 2, 6, 17, 19, 12, 5, 2, 1, 0, 0, 4, 11, 10, 7, 4])
    == "202 {different}"
}

test "a shape keeps its tick at 90 hops, and loses it at 91" {
  expect review_of(board_of(104, 5), [1, 3, 4, 7, 9, 12, 13, 13, 12, 9, 7, 5, 3, 1, 1, 0, 0])
    == "90 ✓ You caught the broad shape. Its center and its width were both about right."
  expect review_of(board_of(141, 5), [0, 1, 2, 2, 5, 6, 9, 11, 12, 12, 12, 9, 8, 5, 3, 2, 1])
    == "91 {different}"
}

test in_hops {
  0    => "0 hops"
  1    => "1 hop"
  1136 => "1,136 hops"
}
