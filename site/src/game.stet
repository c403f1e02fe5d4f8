// The state of the game, and the things that a player can do to it.
import router
import ./memory
import ./rules/findings { Topic }
import ./rules/pile { Bin, bin_count }
import ./rules/play { Play }
import ./rules/show { Show }
import ./rules/sketch { Mark }
import ./sound

live linked_show = router.query("show")?.to_int()

var play = Play(memory.recall_show(@linked_show else memory.own_show else fresh_number()))
pub var is_finale = @play.show.is_complete()

// The game waits while one of these covers it.
pub type Cover = help | record

pub var cover: Cover? = none
pub live is_paused = @cover is not none

// The bin that the arrow keys change, once they've been used.
pub var cursor: Bin? = none

// The finding whose evidence is marked on the canvas.
pub var topic = Topic.shape

pub live show = @play.show
pub live position = @play.position
pub live round = @play.round
pub live phase = @round.phase
pub live verdict = @round.verdict
pub live guess = @round.sketch().to_pile()

// The record has the score as soon as the curtain starts to rise, and would spoil the surprise.
pub live can_open_record = @phase != :lifting

// The total of the friend whose link opened this show.
pub live rival_total = if @linked_show == @show.number {
  router.query("beat")?.parse_digits(10)
} else {
  none
}

// From the first bead on, a reload would bring back the show that's on the page, with its guesses.
tested claim if @phase != :ready {
  (@linked_show else memory.own_show) == @show.number
    and memory.guesses_at(@show.number) == @show.saved_guesses()
}

// A show that no link names is the tab's own, so that a reload finds it.
task adopt_show {
  run while @linked_show is none and memory.own_show != @show.number

  memory.adopt_show(@show.number)
}

// Back can restore this page as it was left, after a later one in the tab has made more guesses.
task catch_up {
  restart on memory.guesses_at(@show.number)

  saved = memory.recall_show(@show.number)
  if saved.outcomes.size > @show.outcomes.size { open_show(saved) }
}

fn open_show(take opened: Show) {
  @play = Play(opened)
  bring_on(@position)
  @is_finale = @show.is_complete()
}

fn fresh_number() -> Int { Random.below(1_000_000) }

pub fn set_cover(wanted: Cover?) { @cover = wanted }
pub fn choose_topic(choice: Topic) { @topic = choice }

pub fn advance(seconds: F64) {
  if @is_paused { return }
  (beads, hops) = (@round.beads_seen(), @round.hops_made())
  @play.advance(seconds, memory.pace)
  if @round.beads_seen() > beads and @round.flash() is some(flash) { sound.play_bead(flash.bin) }
  if @round.hops_made() > hops { sound.play_hop() }
}

// One step's button often appears where the last one was, so a double click would take both steps.
fn accept_press() -> Bool {
  if settle.running { return false }
  settle()
  true
}

action settle() {
  skip if running

  await sleep(400ms)
}

pub fn release_beads() {
  sound.wake()
  if accept_press() { @play.release_beads() }
}

pub fn lift_curtain() {
  if @phase != :drawing or @guess is none or not accept_press() { return }
  @play.lift_curtain()
  sound.play_flourish()

  // The guess is kept at once, so that a reload can't take it back.
  memory.keep_show(@show)
  memory.record_board(@play)
}

pub fn skip_hops() {
  if accept_press() { @play.skip_hops() }
}

pub fn go_on() {
  if not accept_press() { return }
  if @show.is_complete() { @is_finale = true } else { bring_on(@show.outcomes.size) }
}

pub fn start_new_show() {
  if not accept_press() { return }
  open_show(memory.recall_show(fresh_number()))

  // This drops a link's query. It names no path, since the page may be served from any folder.
  router.replace("?")
}

pub fn bring_on(board: Int) {
  @play.bring_on(board)
  @is_finale = false
  @cursor = none
  @topic = :shape
}

pub fn extend_stroke(mark: Mark) {
  @cursor = none
  @play.extend_stroke(mark)
}

pub fn finish_stroke() { @play.finish_stroke() }
pub fn wipe() { @play.wipe() }

// Moves the cursor sideways, and then changes the height of its bin. It starts in the middle.
pub fn nudge(across: Int, up: Int) {
  bin = ((@cursor else bin_count / 2) + across).clamp(0, bin_count - 1)
  @cursor = bin
  @play.nudge(bin, up)
}
