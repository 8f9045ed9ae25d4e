// Explains the marks, the edits on the timeline, and the keys.
import widgets/dialog { Dialog }
import widgets/shortcuts
import ../state/keys

pub view Help(on.close) {
  <Dialog class="help" aria-label="How it works" on.close={on.close()}>
    // With the focus on the button, a small screen would open at the end.
    <h2 tabindex="-1" autofocus>"How it works"</h2>
    <p>
      "The loop has eight beats of four ticks each. A long flight runs over its end, and on into its start."
    </p>
    <p>
      "Every olive from a branch takes the same path. A dash on the path marks each tick, and a "
      "circle marks each beat. The numbers are the timeline's beats for the loop's first olive."
    </p>
    <ul>
      <li>
        <strong>"Move"</strong>
        " a note by dragging it, or with Left and Right. While Keep later notes is on, the page "
        "rehangs the later nets to keep the tune. While it's off, just one net slides."
      </li>
      <li>
        <strong>"Write"</strong>
        " a note by clicking an empty tick. Or Tab to its lane, choose the tick with Left and Right, "
        "and press Enter."
      </li>
      <li>
        <strong>"Retune"</strong>
        " a note with Up and Down, or click it and use the arrow buttons."
      </li>
      <li><strong>"Erase"</strong> " a note with Delete, or click it and use the eraser."</li>
      <li>
        <strong>"Transpose"</strong>
        " a whole lane with Shift and Up or Down on any of its notes. Or click its name, and press "
        "Transpose up or Transpose down. Presses add up, and five make an octave."
      </li>
    </ul>
    <p>
      "Each of these is only a proposal until you accept it. Earlier bounces stay as they are, and so "
      "do the other branches. An edit that would block any of their arcs is refused. Changing a net "
      "by hand has no such limits."
    </p>
    <p>
      "A hollow note falls between ticks. Click its lane's name to snap it, or to change how often the branch drops."
    </p>
    <p>
      "Tab to a net or a branch, and the arrow keys move it. Shift makes the steps finer, and Enter "
      "goes to its panel."
    </p>
    <shortcuts.Sheet commands={keys.commands}/>
    <footer><button class="primary" on.click={on.close()}>"Back to the grove"</button></footer>
  </Dialog>
}
