// Keeps the slot in view while the beads fall, in a window that's too short for the whole cabinet.
import browser
import page
import ./game
import ./paint/geometry { cabinet, slot }

// How far the page has been scrolled for the slot's sake, since the player last scrolled it.
var detour = 0.0

task follow_slot {
  run while game.phase == :watching

  // By now "Drop the beads" has scrolled to the cabinet.
  _ = await Window.next_frame()
  var size = Window.size(), top = window.scroll_y, has_looked_away = false
  loop {
    // Zooming or turning the window can scroll it too.
    if window.scroll_y != top and Window.size() == size {
      has_looked_away = distance_to_slot() is not none
      @detour = 0.0
    }

    (size, top) = (Window.size(), window.scroll_y)
    if not has_looked_away and distance_to_slot() is some(distance) {
      window.scroll_by(0.0, distance)
      @detour += window.scroll_y - top
      top = window.scroll_y
    }

    _ = await Window.next_frame()
  }
}

// Staying on the slot could leave the curtain's floor out of reach.
task end_detour {
  run while game.phase == :drawing and @detour != 0.0

  window.scroll_by(0.0, -@detour)
  @detour = 0.0
}

// How far down to scroll to center the slot, or none if all of it is in view.
fn distance_to_slot() -> F64? {
  canvas = page.rect("#stage") else panic("the stage is always drawn")
  scale = canvas.height / cabinet.height
  (top, bottom) = (canvas.y + scale * slot.top, canvas.y + scale * slot.bottom())
  height = F64(Window.size().1)
  if top >= 0.0 and bottom <= height { none } else { (top + bottom - height) / 2.0 }
}
