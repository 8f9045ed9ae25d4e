// Explains the marks, the rules for moving a note, and the keys.
import widgets/dialog { Dialog }
import widgets/shortcuts
import ../state/keys

pub view Help(on.close) {
  <Dialog aria-label="How it works" on.close={on.close()}>
    <h2>"How it works"</h2>
    <p>
      "The loop has eight beats of four ticks each. A long flight runs over its end, and on into its start."
    </p>
    <p>
      "Every olive from a branch takes the same path. A dash on the path marks each tick, and a "
      "circle marks each beat. The numbers are the timeline's beats for the loop's first olive."
    </p>
    <p>
      "Moving a note slides its net along the olive's arc. Earlier bounces stay as they are, and so "
      "do the other branches. A move that would block any of their arcs is refused. Dragging a net "
      "by hand has no such limits."
    </p>
    <p>
      "A hollow note falls between ticks. Click its lane's name to snap it, or to change how often the branch drops."
    </p>
    <p>
      "Tab to a note, a net or a branch, and the arrow keys move it. On a net or a branch, Shift "
      "makes the steps finer, and Enter goes to its panel."
    </p>
    <shortcuts.Sheet commands={keys.commands}/>
    <footer><button class="primary" on.click={on.close()}>"Back to the grove"</button></footer>
  </Dialog>
}
