// The figures that the record shows. No score is saved: each guess is marked again, as it was when
// its curtain lifted.
import fields
import ./board { boards_for_show }
import ./habits { Habit, habits_in }
import ./outcome { Outcome }
import ./pile { Pile }
import ./record { Entry, Record }
import ./rigging { Rigging }

pub data Report {
  scores: List<Int>,
  average: Int,
  trend: Trend?,
  kinds: List<Kind>,
  habits: List<Habit>,
}

// The averages of the latest ten boards, and of the ten before.
pub data Trend { latest: Int, before: Int }

pub data Kind { title: Text, boards: Int, average: Int }
pub Kind is fields.Fields

data Marked { rigging: Rigging, outcome: Outcome }

pub fn report_on(record: Record) -> Report? {
  if record.entries.is_empty() { return none }
  marked = record.entries.map(entry => mark(entry))
  scores = marked.map(board => board.outcome.score())
  Report {
    scores,
    average: average_of(scores),
    trend: trend_of(scores),
    kinds: kinds_in(marked),
    habits: habits_in(marked.map(board => board.outcome)),
  }
}

fn mark(entry: Entry) -> Marked {
  board = boards_for_show(entry.show)[entry.position]
  guess = Pile.from_bytes(entry.guess) else panic("an entry always holds a pile")
  Marked { rigging: board.rigging, outcome: Outcome(guess, board) }
}

fn average_of(scores: [Int]) -> Int { scores.sum().ceil_div(scores.size) }

fn trend_of(scores: [Int]) -> Trend? {
  end = scores.size
  if end < 20 { return none }
  Trend { latest: average_of(scores[end - 10..]), before: average_of(scores[end - 20..end - 10]) }
}

fn kinds_in(marked: [Marked]) -> List<Kind> {
  kinds = Rigging.all.filter_map(rigging => kind_of(rigging, marked))
  kinds.sorted_by(kind => (-kind.average, kind.title[..]))
}

fn kind_of(rigging: Rigging, marked: [Marked]) -> Kind? {
  scores = marked.filter(board => board.rigging == rigging).map(board => board.outcome.score())
  if scores.is_empty() { return none }
  Kind { title: rigging.title, boards: scores.size, average: average_of(scores) }
}
