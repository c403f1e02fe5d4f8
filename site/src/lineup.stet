// The show's five boards in miniature. One that has been played can be brought back for a look.
import ./game
import ./rules/board { boards_in_show }
import ./rules/findings { in_hops }
import ./rules/outcome { Outcome }
import ./rules/pile { Pile, bin_count }
import ./viewport

pub view Lineup() {
  <nav aria-label="Boards">
    for position in 0..boards_in_show { <Miniature position={position}/> }
  </nav>
}

view Miniature(position: Int) {
  live is_current = position == game.position and not game.is_finale

  // The score stays a surprise until the last bead has hopped.
  live outcome = if @is_current and game.phase != :judged {
    none
  } else {
    game.show.outcomes.get(position)
  }

  live caption = @outcome.map(outcome => in_hops(outcome.score()))

  <button
    class="plain"
    aria-label="Board {position + 1}, {@caption else "not played"}"
    aria-current={@is_current}
    disabled={@outcome is none or game.phase is not :ready | :judged}
    on.click={
      game.bring_on(position)
      viewport.show_cabinet()
    }
  >
    if @outcome is some(outcome) {
      <Heaps outcome={outcome}/>
    } else {
      <span class="veil">{position + 1}</span>
    }
    <span class="caption">{@caption else ""}</span>
  </button>
}

view Heaps(outcome: Outcome) {
  live height = max(45, (outcome.heap.counts + outcome.guess.counts).max() else panic("no bins"))

  // The picture is upside down, so that a count can be used as a height.
  <svg viewBox="0 0 {bin_count} {@height}" preserveAspectRatio="none" aria-hidden="true">
    <polygon class="heap" points={skyline(outcome.heap)}/>
    <polyline class="guess" points={skyline(outcome.guess)}/>
  </svg>
}

fn skyline(pile: Pile) -> Text {
  var points = "0,0"
  for bin, count in pile.counts { points.add(" {bin},{count} {bin + 1},{count}") }

  "{points} {bin_count},0"
}
