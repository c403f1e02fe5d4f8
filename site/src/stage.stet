// The canvas.
import browser
import ./paint/geometry { cabinet }
import ./paint/scene

pub view Stage() {
  <canvas id="stage" role="img" aria-label="The cabinet" on.mount={await animate(element)}></canvas>
}

fn animate(canvas: HTMLCanvasElement) {
  pen = canvas.get_context("2d") else return
  loop {
    scale = fit_to_screen(canvas)
    pen.set_transform(scale, 0, 0, scale, 0, 0)
    pen.clear_rect(0, 0, cabinet.width, cabinet.height)
    scene.paint(pen)
    _ = await Window.next_frame()
  }
}

// Gives the canvas one pixel for each of the screen's, and returns how many there are to a unit.
fn fit_to_screen(canvas: HTMLCanvasElement) -> F64 {
  width = (F64(canvas.client_width) * window.device_pixel_ratio).round().to_int_clamped(1, 2048)
  scale = F64(width) / cabinet.width
  height = (scale * cabinet.height).round().to_int_clamped(1, 4096)
  if canvas.width != width or canvas.height != height {
    canvas.width = width
    canvas.height = height
  }

  scale
}
