// The browser's slider, except that a touch which scrolls the page leaves it as it was.

// `on.input` hears each value on the way, and `on.change` the one that it's let go at.
pub view Slider(at: Int, min: Int, max: Int, on.input: Int, on.change: Int) {
  var at_press = at
  var scrolls = 0

  // The browser moves the thumb as a finger lands, and would report that as a change when it lifts,
  // even after a scroll. A new key puts a fresh slider in its place before then.
  <input
    key={@scrolls}
    type="range"
    min={min}
    max={max}
    value={at}
    on.input={on.input(value)}
    on.change={on.change(value)}
    on.pointerdown={@at_press = at}
    on.pointercancel={
      @scrolls += 1
      on.input(@at_press)
    }
  />
}
