import widgets/tooltips { Tooltips }
import ./views/controls { Controls }
import ./views/stage { Stage }

view Page() {
  <main>
    <header class="masthead">
      <h1>"Olives " <em>"on"</em> " Tuned Nets"</h1>
    </header>
    <Controls/>
    <Stage/>
    <Tooltips/>
  </main>
}
