// A slider that says when it's let go. The browser's change event doesn't, since there's none for a
// drag that ends where it began, and one for each repeat of a key.

type Holder = nothing | pointer(id: Int) | key

// Each run of `on.move` is followed by `on.let_go`, or by `on.cancel` if the browser takes over.
pub view Slider(label: Str, number: Int, most: Int, on.move: Int, on.let_go, on.cancel) {
  var holder = Holder.nothing

  // No key or second finger takes it from a pointer.
  fn take_hold(new: Holder) {
    if @holder is not :pointer(_) { @holder = new }
  }

  fn release(was: Holder) {
    if @holder != was { return }
    @holder = :nothing
    on.let_go()
  }

  // A screen reader can move the slider with no key or pointer, so a change is all that it sends.
  // If something is holding the slider, a change doesn't mean that it has been let go.
  fn release_if_unheld() { release(:nothing) }

  // A touch that's interrupted or turns into a scroll gets no pointerup. Nor may a press that opens
  // a context menu, and without this the pointer would go on holding the slider.
  fn cancel() {
    @holder = :nothing
    on.cancel()
  }

  <input
    type="range"
    aria-label={label}
    min="1"
    max={most}
    value={number}
    on.input={on.move(value)}
    on.pointerdown={take_hold(:pointer(event.id))}
    on.pointerup={release(:pointer(event.id))}
    on.pointercancel={cancel()}
    on.contextmenu={cancel()}
    on.keydown={take_hold(:key)}
    on.keyup={release(:key)}
    on.blur={release(:key)}
    on.change={release_if_unheld()}
  />
}
