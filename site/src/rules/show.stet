// A show is five boards in a row, and its total is the sum of their scores.
import ./board { Board, boards_for_show, boards_in_show }
import ./humps { find_humps }
import ./outcome { Outcome }
import ./pile { Pile }
import ./round { Round }

pub type Show {
  pub readonly number: Int,
  pub readonly boards: List<Board>,
  pub readonly outcomes: List<Outcome> = [],
}
  claim @outcomes.size <= @boards.size and @boards.size == boards_in_show
  claim every i in 0..@outcomes.size { @outcomes[i].is_marked_against(@boards[i]) }
  claim every method { @number == old @number and identical(@boards, old @boards) }

pub fn Show.new(number: Int) -> Show { Show { number, boards: boards_for_show(number) } }

// Marks a guess at the first board that hasn't had one.
pub fn Show.add_guess(edit self, guess: Pile) {
  board = @boards.get(@outcomes.size) else return
  @add_outcome(Outcome(guess, board))
}

internal fn Show.add_outcome(edit self, take outcome: Outcome) {
  proved require @boards.get(@outcomes.size) is some(board) and outcome.is_marked_against(board)

  @outcomes.push(outcome)
}

pub fn Show.round_at(self, position: Int) -> Round {
  outcome = @outcomes.get(position) else return Round(@boards[position])
  Round.finished(@boards[position], outcome)
}

pub fn Show.guesses(self) -> List<Pile> { @outcomes.map(outcome => outcome.guess) }
pub fn Show.is_complete(self) -> Bool { @outcomes.size == @boards.size }
pub fn Show.total(self) -> Int { @outcomes.sum(outcome => outcome.score()) }

// How often the player made a mistake, out of the boards that gave them the chance to.
pub data Habit { key label: Text, times: Int, chances: Int }

// A mistake that there was no chance of isn't mentioned.
pub fn Show.habits(self) -> List<Habit> {
  all = @outcomes.map(outcome => outcome.feedback)
  habits = [
    Habit {
      label: "Outliers loomed too large",
      times: all.count(feedback => feedback.outliers == :inflated),
      chances: all.count(feedback => feedback.outliers != :absent),
    },
    Habit {
      label: "You leaned with the last ten",
      times: all.count(feedback => feedback.recency is :followed(_)),
      chances: all.count(feedback => feedback.recency != :typical),
    },
    Habit {
      label: "You missed a second hump",
      times: all.count(feedback => feedback.shape.is_missed_hump()),
      chances: @outcomes.count(outcome => find_humps(outcome.heap) is not none),
    },
  ]
  habits.filter(habit => habit.chances > 0)
}
