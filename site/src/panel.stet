// The words and buttons beside the cabinet, for each phase of a round.
import browser
import icons { Icon }
import ./finale { Finale }
import ./game
import ./memory
import ./review { Review }
import ./rules/board { boards_in_show }
import ./rules/findings { in_hops }
import ./rules/pile { bead_count }
import ./rules/round { Pace }
import ./viewport

pub view Panel() {
  <section class="panel">
    match game.phase {
      :ready => <Ready/>
      :watching => <Watching/>
      :drawing => <Drawing/>
      :lifting => <Lifting/>
      :judged if game.is_finale => <Finale/>
      :judged => if game.verdict is some(verdict) {
        <Review outcome={verdict.outcome} rigging={verdict.board.rigging}/>
      }
    }
  </section>
}

view Introduction() {
  <h2>"Can you picture a pile that you never saw?"</h2>
  <ol class="steps">
    <li>
      <strong>"Watch"</strong>" a hundred beads rattle through hidden pegs and flash past the slot."
    </li>
    <li>
      <strong>"Draw"</strong>
      " the heap that they made. Ramps can leave it lopsided, narrow or split in two."
    </li>
    <li>
      <strong>"Lift the curtain."</strong>
      " Your beads hop from bin to bin until they match. The fewer hops, the better."
    </li>
  </ol>
}

view Ready() {
  if game.rival_total is some(total) {
    <p class="challenge">
      "A friend took {in_hops(total)} over these five boards. Can you beat that?"
    </p>
  }
  if game.position == 0 {
    <Introduction/>
  } else {
    <h2>"Board {game.position + 1} of {boards_in_show}"</h2>
    <p>
      "The ramps have been moved, so forget the last heap. This one could be lopsided, narrow or split in two."
    </p>
  }
  <div class="actions">
    <button
      class="primary"
      autofocus
      on.click={
        game.release_beads()
        viewport.follow_slot()
      }
    >
      <Icon name={icons.play}/>"Drop the beads"
    </button>
  </div>
  <PacePicker/>
}

view Watching() {
  live seen = game.round.beads_seen()

  <h2>"Watch the slot"</h2>
  <p>
    "Each bead drops straight into the bin below it. Don't count. Just get a feel for where they go."
  </p>
  <label class="tally">
    "{@seen} of {bead_count} beads"
    <progress max={bead_count} value={@seen}></progress>
  </label>
  <PacePicker/>
}

view Drawing() {
  // Enter lifts the curtain after any stroke. `autofocus` would scroll the page to the button, and
  // so pull the curtain out from under the pointer.
  task focus_lift {
    run while game.guess is not none
    restart on game.round.is_mid_stroke()

    await next_draw()
    document.element("button#lift").focus(prevent_scroll: true)
  }

  <h2>"Now draw the heap"</h2>
  <p>"Drag across the curtain to chalk its outline, and go over any part again to change it."</p>
  <p>
    "Only the shape matters. Large or small, your line is filled with exactly {bead_count} beads."
  </p>
  <div class="actions">
    <button id="lift" class="primary" disabled={game.guess is none} on.click={game.lift_curtain()}>
      <Icon name={icons.theater}/>"Lift the curtain"
    </button>
    <button disabled={game.guess is none} on.click={game.wipe()}>
      <Icon name={icons.eraser}/>"Wipe"
    </button>
  </div>
  <p class="hint key-hint" role="status">
    <span class="wide-only" class.unseen={game.cursor is not none}>
      "No mouse? ← and → pick a bin, and ↑ and ↓ change its height. Hold Shift for small steps."
    </span>
    if game.cursor is some(bin) {
      <span class="count">
        "Bin {bin + 1} has {(game.guess?.counts[bin] else 0).with_noun("bead", "beads")}."
      </span>
    }
  </p>
}

view Lifting() {
  live hops = game.round.hops_made()

  <h2 class="score">{in_hops(@hops)}</h2>
  <p>
    <span class="yours">"Your spare beads"</span>" take the shortest way to the gaps in "
    <span class="real">"the real heap"</span>". Each hop into the next bin counts as one."
  </p>
  <div class="actions">
    <button autofocus on.click={game.skip_hops()}>
      <Icon name={icons.fast_forward}/>"Skip ahead"
    </button>
  </div>
}

view PacePicker() {
  <div class="pace">
    "Pace"
    <div class="segmented" role="group" aria-label="Pace">
      for pace in Pace.all {
        <button aria-pressed={pace == memory.pace} on.click={memory.choose_pace(pace)}>
          {pace.label}
        </button>
      }
    </div>
  </div>
}
