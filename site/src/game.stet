// The state of the game, and the things that a player can do to it.
import router
import ./rules/findings { Topic }
import ./rules/pile { Bin, bin_count }
import ./rules/round { Pace, Round }
import ./rules/show { Show }
import ./rules/sketch { Mark }

pub var show = Show(router.query("show")?.to_int() else fresh_number())

// Which of the show's boards is in the cabinet.
pub var position = 0
pub var round = @show.round_at(@position)
pub var is_finale = false
pub var pace = Pace.steady

// The bin that the arrow keys change, once they've been used.
pub var cursor: Bin? = none

// The finding whose evidence is marked on the canvas.
pub var topic = Topic.shape

pub live phase = @round.phase
pub live guess = @round.sketch().to_pile()

fn fresh_number() -> Int { Random.below(1_000_000) }

pub fn choose_topic(choice: Topic) { @topic = choice }
pub fn choose_pace(choice: Pace) { @pace = choice }
pub fn advance(seconds: F64) { @round.advance(seconds, @pace) }

// One step's button often appears where the last one was, so a double click would take both steps.
fn accept_press() -> Bool {
  if settle.running { return false }
  settle()
  true
}

action settle() {
  skip if running

  await sleep(400ms)
}

pub fn release_beads() {
  if accept_press() { @round.release_beads() }
}

pub fn lift_curtain() {
  if @phase != :drawing or not accept_press() { return }
  @show.add_guess(@guess else return)
  @round.lift_curtain()
}

pub fn skip_hops() {
  if accept_press() { @round.skip_hops() }
}

pub fn go_on() {
  if not accept_press() { return }
  if @show.is_complete() { @is_finale = true } else { bring_on(@show.outcomes.size) }
}

pub fn start_new_show() {
  if not accept_press() { return }
  @show = Show(fresh_number())
  bring_on(0)
  router.replace("/")
}

pub fn bring_on(board: Int) {
  @position = board
  @round = @show.round_at(board)
  @is_finale = false
  @cursor = none
  @topic = :shape
}

pub fn extend_stroke(mark: Mark) {
  @cursor = none
  @round.extend_stroke(mark)
}

pub fn finish_stroke() { @round.finish_stroke() }
pub fn wipe() { @round.wipe() }

// Moves the cursor sideways, and then changes the height of its bin. It starts in the middle.
pub fn nudge(across: Int, up: Int) {
  bin = ((@cursor else bin_count / 2) + across).clamp(0, bin_count - 1)
  @cursor = bin
  @round.nudge(bin, up)
}
