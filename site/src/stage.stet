// The canvas, and the loop that draws it.
import browser
import ./picture/camera { Camera }
import ./picture/painter { Painter }
import ./picture/scene
import ./picture/snowfield { Snowfield }
import ./winter

pub view Stage() {
  <div class="stage">
    <canvas role="img" aria-label="The snow globe" on.mount={await animate(element)}></canvas>
  </div>
}

fn animate(canvas: HTMLCanvasElement) {
  pen = canvas.get_context("2d") else return
  var field = Snowfield(winter.world)
  var last_frame = await Window.next_frame()
  loop {
    now = await Window.next_frame()

    // A hidden tab gets no frames, so a long gap counts as a short one.
    seconds = min(now - last_frame, 250.0) / 1000.0
    last_frame = now
    winter.advance(seconds)
    prepare(canvas, pen)
    brush = Painter {
      pen,
      camera: Camera(camera.first_angle),
      daylight: 1.0,
      seconds: now / 1000.0,
    }

    scene.draw(brush, winter.world, edit field, false)
  }
}

// Wipes the canvas, and gives it a pixel for each of the screen's.
fn prepare(canvas: HTMLCanvasElement, pen: CanvasRenderingContext2D) {
  scale = F64(canvas.client_width) * min(window.device_pixel_ratio, 2.0) / camera.width
  width = (camera.width * scale).round().to_int_clamped(1, 4096)
  if canvas.width != width {
    canvas.width = width
    canvas.height = (camera.height * scale).round().to_int_clamped(1, 4096)
  }

  pen.set_transform(scale, 0, 0, scale, 0, 0)
  pen.clear_rect(0, 0, camera.width, camera.height)
  pen.line_cap = :round
  pen.line_join = :round
}
