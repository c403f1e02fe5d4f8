// All of the page's scrolling: to the cabinet, and to its slot in a window that's too short for it.
import browser
import page
import ./game
import ./paint/geometry { cabinet, slot }

// How far the page has been scrolled for the slot's sake, since the player last scrolled it.
var detour = 0.0

pub fn show_cabinet() { Window.scroll_into_view("stage") }

// Shows the cabinet, and then keeps its slot in view for as long as the beads fall, unless the
// player scrolls away from it.
pub action follow_slot() {
  restart if running

  show_cabinet()
  _ = await Window.next_frame()
  var last = current_framing(), has_looked_away = false
  while game.phase == :watching {
    if has_player_scrolled_since(last) {
      has_looked_away = distance_to_slot() is not none
      @detour = 0.0
    }

    if not has_looked_away { detour_to_slot() }
    last = current_framing()
    _ = await Window.next_frame()
  }
}

// The window's size, and how far down the page is scrolled.
data Framing { size: (Int, Int), top: F64 }

fn current_framing() -> Framing { Framing { size: Window.size(), top: window.scroll_y } }

// Zooming or turning the window can scroll the page too, which isn't the player's doing.
fn has_player_scrolled_since(last: Framing) -> Bool {
  now = current_framing()
  now.top != last.top and now.size == last.size
}

// The page may end short of the whole distance, so this counts how far it really went.
fn detour_to_slot() {
  distance = distance_to_slot() else return
  top = window.scroll_y
  window.scroll_by(0.0, distance)
  @detour += window.scroll_y - top
}

// Staying on the slot could leave the curtain's floor out of reach.
task end_detour {
  run while game.phase == :drawing and @detour != 0.0

  window.scroll_by(0.0, -@detour)
  @detour = 0.0
}

// How far down to scroll to center the slot, or none if all of it is in view.
fn distance_to_slot() -> F64? {
  canvas = page.rect("#stage") else panic("the stage is always drawn")
  scale = canvas.height / cabinet.height
  (top, bottom) = (canvas.y + scale * slot.top, canvas.y + scale * slot.bottom())
  height = F64(Window.size().1)
  if top >= 0.0 and bottom <= height { none } else { (top + bottom - height) / 2.0 }
}
