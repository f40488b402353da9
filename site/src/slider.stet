import ./editor

// A slider whose whole drag is one gesture. It calls `on.slide` to preview each value on the way.
pub view Slider(label: Str, reading: Str, amount: Int, on.slide: Int, ...input) {
  <div class="slider">
    <span>{label}</span>
    <strong>{reading}</strong>
    <input
      type="range"
      aria-label={label}
      aria-valuetext={reading}
      ...
      value={amount}
      on.input={on.slide(value)}
      on.change={editor.finish_gesture()}
      on.pointerup={editor.finish_gesture()}
      on.pointercancel={editor.cancel_gesture()}
    />
  </div>
}
