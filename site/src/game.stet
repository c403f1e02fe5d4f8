// The state of the game, and the things that a player can do to it.
import router
import ./rules/board { boards_for_show }
import ./rules/findings { Topic }
import ./rules/pile { Bin, bin_count }
import ./rules/round { Pace, Round }
import ./rules/sketch { Mark }

var show_number = router.query("show")?.to_int() else Random.below(1_000_000)

pub var pace = Pace.steady
pub var round = Round(boards_for_show(@show_number)[0])
pub live phase = @round.phase
pub live outcome = @round.verdict?.outcome
pub live guess = @round.sketch().to_pile()

// The bin that the arrow keys change, once they've been used.
pub var cursor: Bin? = none

// The finding whose evidence is marked on the canvas.
pub var topic = Topic.shape

pub fn choose_topic(choice: Topic) { @topic = choice }
pub fn choose_pace(choice: Pace) { @pace = choice }
pub fn release_beads() { @round.release_beads() }
pub fn advance(seconds: F64) { @round.advance(seconds, @pace) }

pub fn extend_stroke(mark: Mark) {
  @cursor = none
  @round.extend_stroke(mark)
}

pub fn finish_stroke() { @round.finish_stroke() }
pub fn lift_curtain() { @round.lift_curtain() }
pub fn skip_hops() { @round.skip_hops() }
pub fn wipe() { @round.wipe() }

// Moves the cursor sideways, and then changes the height of its bin. It starts in the middle.
pub fn nudge(across: Int, up: Int) {
  bin = ((@cursor else bin_count / 2) + across).clamp(0, bin_count - 1)
  @cursor = bin
  @round.nudge(bin, up)
}
