import ../state/editor

// The label round a range input that edits the draft. It saves the draft when its own pull ends.
pub view Slider(children: view()) {
  var is_pulled = false

  fn end_pull() {
    if @is_pulled { editor.keep_draft() }
    @is_pulled = false
  }

  // The browser sends no `change` if a pull is interrupted, or ends where it began.
  <label
    class="slider"
    on.input={@is_pulled = true}
    on.change={end_pull()}
    on.pointerup={end_pull()}
    on.pointercancel={end_pull()}
    on.focusout={end_pull()}
  >
    children()
  </label>
}
