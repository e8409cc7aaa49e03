// The short messages that appear over the globe.
import widgets/toasts

// A message that's already showing is dismissed first, so it shows once, and for its full time.
pub action say(text: Str) {
  queue if running

  if Window.find(".toast > span", "").find_where(((shown, _)) => shown == text) is some(place) {
    // The click comes with the next draw, and a new toast would have taken that place by then.
    Window.click_match(".toast > button", place)
    await next_draw()
  }

  toasts.show(text)
}
