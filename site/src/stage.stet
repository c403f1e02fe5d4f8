// The canvas, and the pointer that draws on it.
import browser
import ./game
import ./paint/geometry { Point, cabinet, mark_at, slot }
import ./paint/scene
import ./rules/pile { Pile }

// What the canvas shows, for someone who can't see it.
live description: Text = if game.phase == :judged
    and game.show.outcomes.get(game.position) is some(outcome) {
  "The real heap, from left to right: {listed(outcome.heap)}. Your sketch: {listed(outcome.guess)}."
} else if game.guess is some(guess) {
  "Your sketch, from left to right: {listed(guess)}."
} else {
  "A cabinet with closed doors, a slot below them, and 17 bins behind a curtain."
}

fn listed(pile: Pile) -> Text { pile.counts.map(count => "{count}").join(", ") }

pub view Stage() {
  // Only one pointer draws at a time, so a resting palm or a second finger leaves no mark.
  var drawing_pointer: Int? = none

  fn press(event: PointerEvent) {
    at = point_of(event)
    if @drawing_pointer is not none or event.button != 0 or at.y < slot.bottom() { return }
    if game.phase != :drawing { return }
    @drawing_pointer = event.id
    game.extend_stroke(mark_at(at))
  }

  fn release(event: PointerEvent) {
    if @drawing_pointer != event.id { return }
    @drawing_pointer = none
    game.finish_stroke()
  }

  <canvas
    id="stage"
    role="img"
    aria-label={@description}
    class.drawing={game.phase == :drawing}
    on.pointerdown={press(event)}
    // A press would otherwise take the focus from "Lift the curtain", even just after a tap ends.
    on.mousedown={if game.phase == :drawing { event.prevent_default() }}
    on.pointermove={
      if @drawing_pointer == event.id { game.extend_stroke(mark_at(point_of(event))) }
    }
    on.pointerup={release(event)}
    on.pointercancel={release(event)}
    on.mount={await animate(element)}
  ></canvas>
}

fn point_of(event: PointerEvent) -> Point {
  scale = cabinet.width / event.width
  Point { x: event.x * scale, y: event.y * scale }
}

fn animate(canvas: HTMLCanvasElement) {
  pen = canvas.get_context("2d") else return
  var last_frame = await Window.next_frame()
  loop {
    scale = fit_to_screen(canvas)
    pen.set_transform(scale, 0, 0, scale, 0, 0)
    pen.clear_rect(0, 0, cabinet.width, cabinet.height)
    is_calm = Window.matches_media("(prefers-reduced-motion: reduce)")
    scene.paint(pen, game.round, scene.Options { cursor: game.cursor, topic: game.topic, is_calm })
    now = await Window.next_frame()

    // A hidden tab gets no frames, so the game waits for the player to come back.
    game.advance(min(now - last_frame, 250.0) / 1000.0)
    last_frame = now
  }
}

// Gives the canvas one pixel for each of the screen's, and returns how many there are to a unit.
fn fit_to_screen(canvas: HTMLCanvasElement) -> F64 {
  width = (F64(canvas.client_width) * window.device_pixel_ratio).round().to_int_clamped(1, 2048)
  scale = F64(width) / cabinet.width
  height = (scale * cabinet.height).round().to_int_clamped(1, 4096)
  if canvas.width != width or canvas.height != height {
    canvas.width = width
    canvas.height = height
  }

  scale
}
