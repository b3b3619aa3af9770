// Whether the browser has zoomed in on the page, which can leave every control off the screen.
import browser

pub var is_zoomed = false

task watch {
  viewport = window.visual_viewport else return
  loop {
    // The usual scale may not be exactly 1.
    @is_zoomed = viewport.scale > 1.01
    _ = await viewport.next_resize()
  }
}
