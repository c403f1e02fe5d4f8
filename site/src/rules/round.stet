// The play of one board, from the first bead to the verdict. A step that's out of turn is ignored.
import ./board { Board }
import ./dance { Dance }
import ./outcome { Outcome }
import ./pile { Bin, bead_count }
import ./sketch { Mark, Sketch, full_height }

pub type Phase = ready | watching | drawing | lifting | judged

pub table Pace | label: Str | beads_a_second: F64 {
  slow         | "Slow"     | 2.5
  steady       | "Steady"   | 4.0
  quick        | "Quick"    | 7.0
}

// A bead in the slot, and how far through it is, from 0 to 1.
pub data Flash { bin: Bin, progress: F64 }

const last_beat = F64(bead_count + 1)

// The seconds that pass before the first hop, and after the last one.
pub const dance_start = 2.8
const final_pause = 0.9

// All that was hidden, and how the guess compares with it.
pub data Verdict { board: Board, outcome: Outcome, dance: Dance }

fn Verdict.new(take board: Board, take outcome: Outcome) -> Verdict {
  Verdict { board, dance: Dance(outcome.guess, outcome.hops), outcome }
}

pub type Round {
  // The page can reach this only through the verdict, which keeps the heap hidden until then.
  internal readonly board: Board,
  pub readonly phase: Phase = :ready,
  // There is one from the moment that the curtain starts to rise.
  pub readonly verdict: Verdict? = none,
  // How long this phase has lasted.
  pub readonly seconds: F64 = 0.0,
  // Bead n is in the slot from beat n to beat n + 1. The first beats give the eye time to settle.
  beat: F64 = -3.0,
  finished_strokes: Sketch = Sketch(),
  stroke: List<Mark> = [],
}
  claim (@verdict is not none) == (@phase is :lifting | :judged)
  claim if @verdict is some(verdict) {
    identical(verdict.board, @board) and verdict.outcome.is_marked_against(@board)
  }
  claim every method { identical(@board, old @board) }
  claim every method except [lift_curtain] { identical(@verdict, old @verdict) }

internal fn Round.new(take board: Board) -> Round { Round { board } }

internal fn Round.finished(take board: Board, take outcome: Outcome) -> Round {
  proved require outcome.is_marked_against(board)

  Round { verdict: Verdict(board, outcome), board, phase: :judged, beat: last_beat }
}

internal fn Round.release_beads(edit self) {
  if @phase == :ready { @enter(:watching) }
}

internal fn Round.advance(edit self, seconds: F64, pace: Pace) {
  @seconds += seconds
  if @phase == :watching {
    // However slow the frames are, every bead is in at least two of them.
    @beat += min(seconds * pace.beads_a_second, 0.5)
    if @beat >= last_beat { @enter(:drawing) }
  } else if @phase == :lifting and @verdict is some(verdict) {
    if verdict.dance.is_over(@seconds - dance_start - final_pause) { @enter(:judged) }
  }
}

fn Round.enter(edit self, phase: Phase) {
  proved require (@verdict is not none) == (phase is :lifting | :judged)

  @phase = phase
  @seconds = 0.0
}

pub fn Round.beads_seen(self) -> Int { (@beat.floor() + 1.0).to_int_clamped(0, bead_count) }

pub fn Round.flash(self) -> Flash? {
  claim if result is not none { @phase == :watching }

  if @phase != :watching { return none }
  fall = try @board.falls.get(try @beat.floor().to_int())
  Flash { bin: fall.bin, progress: @beat.floor_mod(1.0) }
}

// The sketch so far, including a stroke that's still being drawn.
pub fn Round.sketch(self) -> Sketch { @finished_strokes.with_stroke(@stroke) }

pub fn Round.is_mid_stroke(self) -> Bool { not @stroke.is_empty() }
pub fn Round.is_on_first_stroke(self) -> Bool { @finished_strokes.is_blank() }

internal fn Round.extend_stroke(edit self, mark: Mark) {
  if @phase == :drawing { @stroke.push(mark) }
}

internal fn Round.finish_stroke(edit self) {
  @finished_strokes = @sketch()
  @stroke.clear()
}

internal fn Round.nudge(edit self, bin: Bin, change: Int) {
  if @phase != :drawing { return }
  @finished_strokes.set(bin, (@finished_strokes.heights[bin] + change).clamp(0, full_height))
}

internal fn Round.wipe(edit self) {
  if @phase != :drawing { return }
  @finished_strokes = Sketch()
  @stroke.clear()
}

internal fn Round.lift_curtain(edit self) {
  // Once the heap has been seen, the guess can't be changed.
  claim if old @phase != :drawing { identical(self, old self) }

  // The pile that's marked is the one that the sketch made.
  claim if old @phase == :drawing { @verdict?.outcome.guess == old @sketch().to_pile() }

  if @phase != :drawing { return }
  guess = @sketch().to_pile() else return
  @verdict = Verdict(@board, Outcome(guess, @board))
  @phase = :lifting
  @seconds = 0.0
}

internal fn Round.skip_hops(edit self) {
  if @phase == :lifting { @enter(:judged) }
}

pub fn Round.hops_made(self) -> Int {
  claim if @verdict is none { result == 0 }

  verdict = @verdict else return 0
  if @phase == :judged {
    verdict.outcome.score()
  } else {
    verdict.dance.hops_made(@seconds - dance_start)
  }
}

// Until the curtain lifts, only the bead in the slot tells one board from another.
pub proof fn keeps_heap_hidden(round: Round, other: Board) {
  require round.phase is :ready | :watching | :drawing

  spec twin = Round { ..round, board: other }
  claim round.verdict is none
  claim round.beads_seen() == twin.beads_seen() and round.sketch() == twin.sketch()
  claim round.is_mid_stroke() == twin.is_mid_stroke()
    and round.is_on_first_stroke() == twin.is_on_first_stroke()
}
