import widgets/dialog
import widgets/shortcuts
import ./game
import ./keys

pub view Help() {
  <dialog.Dialog aria-label="How it works" on.close={game.set_cover(none)}>
    <div class="help">
      <h2>"How it works"</h2>
      <p>
        <strong>"Your score is a count of hops."</strong>
        " Your sketch becomes exactly 100 beads, and a hop moves one of them into the next bin."
        " The game finds the fewest hops that make your pile match the real one."
        " The right shape, drawn one bin too far over, costs 100."
      </p>
      <p>
        <strong>"Memory plays two tricks."</strong>
        " A lone bead far from the rest is hard to forget, and the last few are the freshest."
        " After each board you'll see whether your sketch shows signs of either."
      </p>
      <p>
        <strong>"You can listen, too."</strong>
        " Each of the 17 bins has a note, from low on the left to high on the right."
      </p>
      <shortcuts.Sheet commands={keys.commands}/>
      <button class="primary" on.click={game.set_cover(none)}>"Back to the game"</button>
    </div>
  </dialog.Dialog>
}
