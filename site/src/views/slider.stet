import ../state/editor

// The label round a range input that edits the draft. It saves the draft when the pull ends.
//
// The browser sends no `change` if a pull is interrupted, or ends where it began.
pub view Slider(children: view()) {
  <label
    class="slider"
    on.change={editor.keep_draft()}
    on.pointerup={editor.keep_draft()}
    on.pointercancel={editor.keep_draft()}
    on.focusout={editor.keep_draft()}
  >
    children()
  </label>
}
