import ./pile { Bin }
import ./samples { bell, bell_entries, entry_for, lifted, pile_from }

fn after(boards: Int) -> Report {
  report_on(Record.from_saved(bell_entries(boards))) else panic("it's empty")
}

fn kinds(report: Report) -> List<Text> {
  report.kinds.map(kind => "{kind.title} {kind.boards} {kind.average}")
}

fn habits(report: Report) -> List<Text> {
  report.habits.map(habit => "{habit.times} of {habit.chances}, {habit.standing().label}")
}

expect report_on(Record.from_saved([])) is none

test "two boards, and then five, are too few to tell" {
  expect after(2).scores == [28, 82] and after(2).average == 55
  expect kinds(after(2)) == ["The Chute 1 82", "The Slide 1 28"]
  expect habits(after(2)) == ["0 of 2, Too soon to tell", "0 of 1, Too soon to tell"]
  expect after(5).average == 180
  expect kinds(after(5))
    == ["The Funnel 1 386", "The Roof 2 202", "The Chute 1 82", "The Slide 1 28"]
  expect habits(after(5))
    == ["1 of 5, Too soon to tell", "1 of 3, Too soon to tell", "2 of 2, Too soon to tell"]
}

test "a habit is judged from its fifteenth chance" {
  expect habits(after(15))[0] == "5 of 14, Too soon to tell"
  expect habits(after(16))[0] == "6 of 15, A habit"
  expect habits(after(17))[0] == "6 of 16, Not a habit"
}

test "the latest ten are compared with the ten before, from twenty boards on" {
  expect after(19).trend is none
  expect after(20).trend == Trend { latest: 259, before: 238 } and after(20).average == 249
  expect after(30).trend?.before == 259
  expect kinds(after(20)) == [
    "The Funnel 4 406",
    "The Staircase 2 390",
    "The Roof 6 231",
    "The Chute 4 169",
    "The Slide 4 128",
  ]
}

test "the board that's pushed out leaves every figure" {
  (full, next) = (after(100), after(101))
  expect full.scores.size == 100 and full.average == 243
  expect habits(full) == ["41 of 98, A habit", "25 of 62, A habit", "40 of 40, A habit"]
  expect (next.scores.size, next.scores[0], next.scores[99], next.average) == (100, 82, 173, 245)
  expect habits(next) == ["42 of 98, A habit", "25 of 61, A habit", "40 of 40, A habit"]
}

// The bell scores 210 and 193 on these two boards. The Roof's 201.5 shows as 202, and so does The
// Chute's 201.05.
test "kinds whose averages show alike go in alphabetical order" {
  (high, low) = (mark(entry_for(1, 3, bell())), mark(entry_for(1, 4, bell())))
  var marked = List<Marked>()
  for rigging in [Rigging.staircase, :slide, :roof] {
    for board in [high, low] { marked.push(Marked { ..board, rigging }) }
  }

  for board in List.filled(9, high) + List.filled(10, low) {
    marked.push(Marked { ..board, rigging: :chute })
  }

  expect kinds_in(marked).map(kind => "{kind.title} {kind.average}")
    == ["The Chute 202", "The Roof 202", "The Slide 202", "The Staircase 202"]
}

test "a board is marked again just as it was when its curtain lifted" (
  show: Int,
  place: u8,
  bins: List<Bin>,
) {
  play = lifted(show, 1 + Int(place) % 5, pile_from(bins))
  var record = Record.from_saved([])
  again = record.enter(play, 0).map(entry => mark(entry))
  expect again is not none and again?.outcome == play.round.verdict?.outcome
  expect again?.rigging == play.round.verdict?.board.rigging
}
