// A zoom can leave every control off the screen, so it must never strand the visitor. A phone zooms
// only while the notes are open. Where a browser zooms anyway, a pinch on either canvas undoes it.
import browser

var most_zoom = 1

// While this is true, a TouchCanvas lets the browser have pinches and drags.
pub var is_zoomed = false

// This tag wins. The one in index.html holds only until the page is drawn, and is then replaced.
pub view Viewport() {
  <meta name="viewport" content="width=device-width, initial-scale=1, maximum-scale={@most_zoom}"/>
}

pub fn allow() { @most_zoom = 5 }

// Brings back the whole page on a phone. Chromium heeds a lower limit only when the layout next
// changes, so the caller has to change that afterward, as closing the notes does.
pub fn forbid() {
  @most_zoom = 1
  await next_draw()
}

task watch {
  viewport = window.visual_viewport else return
  loop {
    // The usual scale may not be exactly 1.
    @is_zoomed = viewport.scale > 1.01
    _ = await viewport.next_resize()
  }
}
