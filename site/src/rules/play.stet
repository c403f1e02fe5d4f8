// A show, and the round of it that's in the cabinet. They change together, so they can't disagree.
import ./pile { Bin }
import ./round { Pace, Round }
import ./show { Show }
import ./sketch { Mark }

pub type Play {
  pub readonly show: Show,
  // Which of the show's boards is in the cabinet.
  pub readonly position: Int,
  pub readonly round: Round,
}
  claim 0 <= @position <= @show.outcomes.size and @position < @show.boards.size
  claim identical(@round.board, @show.boards[@position])
  claim @round.verdict?.outcome == @show.outcomes.get(@position)
  // Only lifting the curtain adds to a show, and nothing takes a guess back.
  claim every method except [lift_curtain] { identical(@show, old @show) }

// Starts at the first board that hasn't had a guess, or else at the last one.
pub fn Play.new(take show: Show) -> Play {
  claim identical(result.show, show)

  position = min(show.outcomes.size, show.boards.size - 1)
  Play { round: show.round_at(position), show, position }
}

pub fn Play.lift_curtain(edit self) {
  // The show gains the pile that the sketch made, as its guess at the board in the cabinet.
  claim @position == old @position and @show.number == old @show.number
  claim if old @round.phase == :drawing and old @round.sketch().to_pile() is some(pile) {
    @show.guesses() == old @show.guesses() + [pile] and @round.verdict?.outcome.guess == pile
  } else {
    identical(self, old self)
  }

  if @round.phase != :drawing { return }
  @round.lift_curtain()
  if @round.verdict is some(verdict) { @show.add_outcome(verdict.outcome) }
}

// Brings on a board that has been played, or the next one.
pub fn Play.bring_on(edit self, position: Int) {
  require 0 <= position <= @show.outcomes.size and position < @show.boards.size

  @round = @show.round_at(position)
  @position = position
}

pub fn Play.release_beads(edit self) { @round.release_beads() }
pub fn Play.advance(edit self, seconds: F64, pace: Pace) { @round.advance(seconds, pace) }
pub fn Play.extend_stroke(edit self, mark: Mark) { @round.extend_stroke(mark) }
pub fn Play.finish_stroke(edit self) { @round.finish_stroke() }
pub fn Play.nudge(edit self, bin: Bin, change: Int) { @round.nudge(bin, change) }
pub fn Play.wipe(edit self) { @round.wipe() }
pub fn Play.skip_hops(edit self) { @round.skip_hops() }
