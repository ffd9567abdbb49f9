// What the page's code does differently in a small window. The end of style.css lists the layouts.
import ./lens { Frame }

// In a tiny window the whole page scrolls. style.css is told by a class.
pub var is_tiny = window_is_tiny()

// The size of the map's picture, in its own units.
pub var frame = frame_for_window()

task follow_window {
  loop {
    await Window.wait_for(["resize"])
    @is_tiny = window_is_tiny()
    @frame = frame_for_window()
  }
}

fn window_is_tiny() -> Bool {
  Window.matches_media("(max-width: 639px) and (max-height: 539px)")
}

// A window that's narrow or short gets a smaller frame, so that its labels and lines aren't shrunk
// along with the map.
fn frame_for_window() -> Frame {
  (width, height) = Window.size()
  if width < 1024 or height < 640 { return Frame { width: 480.0, height: 430.0 } }
  Frame { width: 1000.0, height: 720.0 }
}

pub fn show_card() { Window.scroll_into_view("card") }

// Scrolling the whole page would take the map from under her pointer.
pub fn show_card_unless_map_would_move() {
  if not @is_tiny { show_card() }
}
