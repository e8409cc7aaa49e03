// The canvas, and the loop that draws it.
import browser
import ./hand { Pointer }
import ./picture/camera { Point }
import ./picture/scene { Scene }
import ./picture/silhouettes { Thing }
import ./sway { Sway }
import ./ticker
import ./winter
import ./workshop

var swaying = Sway()
var picture = Scene(winter.world)

pub view Stage() {
  live offset = @swaying.offset

  // The handlers are on a wrapper that stays still, since the canvas moves under the pointer.
  <div
    id="globe"
    class="stage"
    class.aimed={workshop.aim is not none}
    tabindex="0"
    role="application"
    aria-label="The snow globe. Aim with the arrow keys, and use the tool with Enter."
    on.blur={hand.leave()}
    on.pointerdown={hand.press(event, pointer_of(event))}
    on.pointermove={hand.move(event, pointer_of(event))}
    on.pointerup={
      if event.touch or event.pen { take_focus() }
      hand.release(event)
    }
    on.touchend.prevent={}
    on.pointercancel={hand.let_go(event)}
    on.pointerleave={hand.leave()}
  >
    <canvas
      role="img"
      aria-label="A village under a glass dome"
      style.translate="{@offset.x}px {@offset.y}px"
      style.rotate="{@offset.x / 12.0}deg"
      on.mount={await animate(element)}
    ></canvas>
  </div>
}

fn pointer_of(event: PointerEvent) -> Pointer {
  Pointer { point: in_picture(event.x, event.y, event.width), thing: thing_under(event) }
}

fn thing_under(event: PointerEvent) -> Thing? {
  if event.target_is_self { return none }

  // The browser measures these on the canvas itself, however that has swayed.
  on_canvas = try (try browser.event_of(event.handle)).as<MouseEvent>()
  @picture.thing_at(winter.world, in_picture(on_canvas.offset_x, on_canvas.offset_y, event.width))
}

// From the pixels of a stage that's this wide to the picture's units.
fn in_picture(x: F64, y: F64, stage_width: F64) -> Point {
  scale = camera.width / stage_width
  Point { x: x * scale, y: y * scale }
}

// A browser follows a tap with a mouse's press and click, on whatever is under the finger by then,
// and the tap may have scrolled the page. So the stage prevents those, and takes the focus itself.
fn take_focus() {
  stage = document.get_element_by_id("globe") else panic("the stage heard the tap")
  stage.focus(prevent_scroll: true, focus_visible: false)
}

fn animate(canvas: HTMLCanvasElement) {
  pen = canvas.get_context("2d") else return
  var last_frame = await Window.next_frame()
  loop {
    now = await Window.next_frame()

    // A hidden tab gets no frames, so a long gap counts as a short one.
    seconds = min(now - last_frame, 250.0) / 1000.0
    last_frame = now
    ticker.advance(seconds)
    @swaying.advance(hand.pull, seconds)
    @picture.advance(winter.world, workshop.angle, seconds)
    prepare(canvas, pen)
    @picture.draw(pen, winter.world, workshop.shown_hints)
  }
}

// Wipes the canvas, and gives it a pixel for each of the screen's.
fn prepare(canvas: HTMLCanvasElement, pen: CanvasRenderingContext2D) {
  scale = F64(canvas.client_width) * min(window.device_pixel_ratio, 2.0) / camera.width
  width = (camera.width * scale).round().to_int_clamped(1, 4096)
  if canvas.width != width {
    canvas.width = width
    canvas.height = (camera.height * scale).round().to_int_clamped(1, 4096)
  }

  pen.set_transform(scale, 0, 0, scale, 0, 0)
  pen.clear_rect(0, 0, camera.width, camera.height)
  pen.line_cap = :round
  pen.line_join = :round
}
