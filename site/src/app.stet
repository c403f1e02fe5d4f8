import site
import ./stage { Stage }

const config = site.Config { base: "./" }

view Page() {
  <main>
    <header><h1><small>"Draw the "</small>"Hidden Heap"</h1></header>
    <Stage/>
  </main>
}
