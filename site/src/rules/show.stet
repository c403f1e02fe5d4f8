// A show is five boards in a row, and its total is the sum of their scores.
import ./board { Board, boards_for_show, boards_in_show }
import ./habits { Habit, habits_in }
import ./outcome { Outcome }
import ./pile { Pile }
import ./round { Round }

pub type Show {
  pub readonly number: Int,
  internal readonly boards: List<Board>,
  pub readonly outcomes: List<Outcome> = [],
}
  claim @outcomes.size <= @boards.size and @boards.size == boards_in_show
  claim every i in 0..@outcomes.size { @outcomes[i].is_marked_against(@boards[i]) }
  claim identical(@boards, boards_for_show(@number))
  claim every method { @number == old @number and identical(@boards, old @boards) }

pub fn Show.new(number: Int) -> Show { Show { number, boards: boards_for_show(number) } }

// Takes a show up again, as far as the first saved guess that's damaged.
pub fn Show.resumed(number: Int, saved: [List<u8>]) -> Show {
  claim result.number == number
  claim result.outcomes.size <= saved.size and result.is_saved_as(saved[..result.outcomes.size])

  // Whatever show was saved, its guesses all come back.
  claim every before: Show {
    if before.is_saved_as(saved) { result.guesses() == before.guesses() }
  }

  var show = Show(number)
  for done, counts in saved {
    invariant show.number == number and show.outcomes.size == min(done, boards_in_show)
    invariant show.is_saved_as(saved[..show.outcomes.size])

    guess = Pile.from_bytes(counts) else break
    show.add_guess(guess)
  }

  show
}

pub fn Show.saved_guesses(self) -> List<List<u8>> {
  claim @is_saved_as(result)

  @guesses().map(guess => guess.to_bytes())
}

pub spec fn Show.is_saved_as(self, saved: [List<u8>]) -> Bool {
  saved.size == @outcomes.size
    and (every i in 0..saved.size { @outcomes[i].guess.is_saved_as(saved[i]) })
}

// Marks a guess at the first board that hasn't had one.
fn Show.add_guess(edit self, guess: Pile) {
  board = @boards.get(@outcomes.size) else return
  @add_outcome(Outcome(guess, board))
}

internal fn Show.add_outcome(edit self, take outcome: Outcome) {
  proved require @boards.get(@outcomes.size) is some(board) and outcome.is_marked_against(board)

  @outcomes.push(outcome)
}

internal fn Show.round_at(self, position: Int) -> Round {
  outcome = @outcomes.get(position) else return Round(@boards[position])
  Round.finished(@boards[position], outcome)
}

pub fn Show.guesses(self) -> List<Pile> {
  claim result.size == @outcomes.size
  claim every i in 0..result.size { result[i] == @outcomes[i].guess }

  @outcomes.map(outcome => outcome.guess)
}

pub fn Show.is_complete(self) -> Bool { @outcomes.size == @boards.size }

pub fn Show.total(self) -> Int {
  claim result == @outcomes.sum(outcome => outcome.hops.size)

  @outcomes.sum(outcome => outcome.score())
}

pub fn Show.habits(self) -> List<Habit> { habits_in(@outcomes) }
