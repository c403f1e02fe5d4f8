import site
import widgets/toasts
import ./keys
import ./lineup { Lineup }
import ./panel { Panel }
import ./stage { Stage }

const config = site.Config { base: "./" }

view Page() {
  <main on.keydown={keys.press(event)}>
    <header><h1><small>"Draw the "</small>"Hidden Heap"</h1></header>
    <Stage/>
    <Panel/>
    <footer><Lineup/></footer>
    <toasts.ToastList/>
  </main>
}
