import site
import widgets/toasts
import widgets/tooltips
import ./game
import ./help { Help }
import ./keys
import ./lineup { Lineup }
import ./masthead { Masthead }
import ./panel { Panel }
import ./stage { Stage }

const config = site.Config { base: "./" }

view Page() {
  <main on.keydown={keys.press(event)}>
    <Masthead/>
    <Stage/>
    <Panel/>
    <footer><Lineup/></footer>
    if game.is_paused { <Help/> }
    <toasts.ToastList/>
    <tooltips.Tooltips/>
  </main>
}
