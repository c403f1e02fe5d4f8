// The same moves are made on two different boards. Until the curtain lifts, the two pages have to
// look alike, apart from the bead in the slot.
import test_tabs { BrowserTab, TestColor, becomes_true, css, open_blank_tab, wait }
import ./player { bell_line, bin_x, color_at, draw, save_guesses }
import ./rules/samples { heap_of }

with test_tabs

// Pixels are slow to read, so this shrinks the canvas to `zoom` times 34 by 44 of them, and reads
// them all.
fn pixel_rows(tab: BrowserTab, zoom: Int) -> List<List<TestColor>> {
  tab.resize(24 + 136 * zoom, 912, pixel_ratio: 0.25)
  wait(500ms)
  expect tab.attribute(css("canvas"), "width") == "{34 * zoom}"
  rows = List.filled_by(
    44 * zoom,
    y => List.filled_by(34 * zoom, x => color_at(tab, 4 * x + 2, 4 * y + 2)),
  )
  tab.resize(1280, 912, pixel_ratio: 0.25)
  rows
}

const slot_rows = [19, 20, 21]

type Juncture = ready | watching | blank | drawn | mid_stroke | lifted

data Sight { moment: Juncture, words: Text, elements: Int, rows: List<List<TestColor>> }

fn look(tab: BrowserTab, moment: Juncture) -> Sight {
  // Print that's smaller than the bins' counts shows only at the larger size.
  zoom = if moment == :drawn { 2 } else { 1 }

  // The screen includes the canvas's description and each control's label.
  Sight { moment, words: tab.screen(), elements: tab.count(css("*")), rows: pixel_rows(tab, zoom) }
}

// A perfect guess at the first board brings on the second, whose ramps differ from show to show.
fn sights_of(show: Int) -> List<Sight> {
  tab = open_blank_tab(browser: "show {show}")
  save_guesses(tab, [heap_of(show, 1).to_bytes()], show: show)
  tab.visit("/")
  tab.resize(1280, 912, pixel_ratio: 0.25)
  tab.set_frame_rate(4)
  var sights: List<Sight> = [look(tab, :ready)]

  tab.click("Drop the beads")
  wait(40s)
  sights.push(look(tab, :watching))

  expect becomes_true(60s, () => tab.is_visible("Now draw the heap"))
  sights.push(look(tab, :blank))

  draw(tab, bell_line)
  tab.press("up")
  sights.push(look(tab, :drawn))

  tab.point_at(css("canvas"), F64(bin_x(14)), 700.0)
  tab.pointer_down()
  sights.push(look(tab, :mid_stroke))

  tab.pointer_up()
  tab.click("Lift the curtain")
  wait(1s)
  tab.click("Skip ahead")
  sights.push(look(tab, :lifted))
  tab.close()
  sights
}

test "nothing but the bead in the slot gives the heap away before the curtain lifts" {
  set_time_limit(10m)
  (roof, funnel) = (sights_of(4), sights_of(6))
  for i, sight in roof {
    other = funnel[i]
    differing = List.filled_by(sight.rows.size, y => y).filter(y => sight.rows[y] != other.rows[y])
    if sight.moment == :lifted {
      // This shows that a heap would have been noticed, in the bins and in the counts below them.
      expect sight.words != other.words and differing.has(38) and differing.has(41)
      continue
    }

    expect (sight.words, sight.elements) == (other.words, other.elements)
    if sight.moment == :watching {
      expect not differing.is_empty() and differing.all(y => slot_rows.has(y))
    } else {
      expect (sight.moment, differing) == (sight.moment, List<Int>())
    }
  }
}
