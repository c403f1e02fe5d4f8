import site
import widgets/toasts
import widgets/tooltips
import ./keys
import ./lineup { Lineup }
import ./masthead { Masthead }
import ./panel { Panel }
import ./stage { Stage }

const config = site.Config { base: "./" }

view Page() {
  <main on.keydown={keys.press(event)}>
    <Masthead/>
    <Stage/>
    <Panel/>
    <footer><Lineup/></footer>
    <toasts.ToastList/>
    <tooltips.Tooltips/>
  </main>
}
