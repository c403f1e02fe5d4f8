import site
import widgets/dialog
import widgets/toasts
import widgets/tooltips
import ./game
import ./help { Help }
import ./keys
import ./ledger { Ledger }
import ./lineup { Lineup }
import ./masthead { Masthead }
import ./memory
import ./panel { Panel }
import ./rules/play { Play }
import ./speaker { Speaker, WebAudio }
import ./stage { Stage }

with Speaker = WebAudio {}

const config = site.Config { base: "./" }

// No handler can lift the curtain except by the function that goes on to save the guess.
claim never uses Play.lift_curtain except [game.lift_curtain]

// Only lifting a curtain adds a board to the record, and it's only cleared once the player has
// agreed.
claim never uses memory.record_board except [game.lift_curtain]
claim before memory.clear_record() { dialog.confirm returned true }

view Page() {
  <main on.keydown={keys.press(event)}>
    <Masthead/>
    <Stage/>
    <Panel/>
    <footer><Lineup/></footer>
    if game.cover == :help { <Help/> }
    if game.cover == :record { <Ledger/> }
    <dialog.ConfirmDialog/>
    <toasts.ToastList/>
    <tooltips.Tooltips/>
  </main>
}
