// The figures that the record shows. No score is saved: each guess is marked again, as it was when
// its curtain lifted.
import ./board { boards_for_show }
import ./habits { Habit, habits_in }
import ./humps { has_two_humps }
import ./outcome { Outcome }
import ./pile { Pile }
import ./play { Play }
import ./record { Entry, Record }
import ./rigging { Rigging }

pub data Report {
  scores: List<Int>,
  average: Int,
  trend: Trend?,
  kinds: List<Kind>,
  habits: List<Habit>,
}

// The averages of the latest ten boards, and of the ten before.
pub data Trend { latest: Int, before: Int }

pub data Kind { title: Text, boards: Int, average: Int }

data Marked { rigging: Rigging, outcome: Outcome }

pub fn report_on(record: Record) -> Report? {
  claim (result is none) == record.entries.is_empty()
  claim if result is some(report) {
    report.scores.size == record.entries.size and is_rounded_up(report.average, report.scores)
  }

  claim if result is some(report) {
    every i in 0..report.scores.size {
      any outcome: Outcome {
        is_outcome_of(outcome, record.entries[i]) and report.scores[i] == outcome.score()
      }
    }
  }

  // It mentions a missed hump only if one of its heaps has two.
  claim if result is some(report) and report.habits.any(habit => habit.label.contains("hump")) {
    any entry in record.entries {
      any outcome: Outcome {
        is_outcome_of(outcome, entry) and has_two_humps(outcome.heap)
      }
    }
  }

  if record.entries.is_empty() { return none }
  var marked = List<Marked>()
  for done, entry in record.entries {
    invariant marked.size == done
    invariant every i in 0..done { is_outcome_of(marked[i].outcome, record.entries[i]) }

    marked.push(mark(entry))
  }

  scores = marked.map(board => board.outcome.score())
  Report {
    scores,
    average: average_of(scores),
    trend: trend_of(scores),
    kinds: kinds_in(marked),
    habits: habits_in(marked.map(board => board.outcome)),
  }
}

fn mark(entry: Entry) -> Marked {
  claim is_outcome_of(result.outcome, entry)

  board = boards_for_show(entry.show)[entry.position]
  guess = Pile.from_bytes(entry.guess) else panic("an entry always holds a pile")
  Marked { rigging: board.rigging, outcome: Outcome(guess, board) }
}

// It has the entry's guess, marked against the board that the entry names.
spec fn is_outcome_of(outcome: Outcome, entry: Entry) -> Bool {
  Pile.from_bytes(entry.guess) == outcome.guess
    and boards_for_show(entry.show).get(entry.position) is some(board)
    and outcome.is_marked_against(board)
}

// Marking an entry again gives the heap, the score and the slips that its verdict had.
pub proof fn agrees_with_verdict(again: Outcome, entry: Entry, play: Play) {
  require is_outcome_of(again, entry)
  require entry.show == play.show.number and entry.position == play.position
  require Pile.from_bytes(entry.guess) == play.round.verdict?.outcome.guess
  claim play.round.verdict is some(verdict) and count_alike(again, verdict.outcome)
}

spec fn count_alike(one: Outcome, other: Outcome) -> Bool {
  one.heap == other.heap
    and one.score() == other.score()
    and one.feedback.outliers == other.feedback.outliers
    and one.feedback.recency == other.feedback.recency
    and one.feedback.shape.is_missed_hump() == other.feedback.shape.is_missed_hump()
}

fn average_of(scores: [Int]) -> Int {
  require not scores.is_empty()
  claim is_rounded_up(result, scores)

  scores.sum().ceil_div(scores.size)
}

spec fn is_rounded_up(average: Int, scores: [Int]) -> Bool {
  (average - 1) * scores.size < scores.sum() <= average * scores.size
}

fn trend_of(scores: [Int]) -> Trend? {
  end = scores.size
  if end < 20 { return none }
  Trend { latest: average_of(scores[end - 10..]), before: average_of(scores[end - 20..end - 10]) }
}

fn kinds_in(marked: [Marked]) -> List<Kind> {
  kinds = Rigging.all.filter_map(rigging => kind_of(rigging, marked))
  kinds.sorted_by(kind => (-kind.average, kind.title[..]))
}

fn kind_of(rigging: Rigging, marked: [Marked]) -> Kind? {
  scores = marked.filter(board => board.rigging == rigging).map(board => board.outcome.score())
  if scores.is_empty() { return none }
  Kind { title: rigging.title, boards: scores.size, average: average_of(scores) }
}
