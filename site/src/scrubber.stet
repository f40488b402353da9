// A slider that spans some frames evenly, and is scrubbed by the main mouse button or a finger. It
// calls `on.scrub` with the frame under the pointer, counting from 0, which may be past either end.
pub view Scrubber(frames: Int, children: view(), on.scrub: Int, ...div) {
  var is_scrubbing = false

  fn scrub(event: PointerEvent) {
    if @is_scrubbing {
      on.scrub((event.x / event.width * F64(frames)).floor().to_int_clamped())
    }
  }

  <div
    role="slider"
    tabindex="0"
    ...
    on.pointerdown={
      @is_scrubbing = event.button == 0
      scrub(event)
    }
    on.pointermove={scrub(event)}
    on.pointerup={@is_scrubbing = false}
    on.pointercancel={@is_scrubbing = false}
  >
    children()
  </div>
}
