// The controls for the whole loop.
import icons { Icon }
import widgets/menus { Menu, MenuItem }
import ../rules/grove { Grove }
import ../rules/tunes { presets }
import ../rules/tuning { Hour }
import ../state/editor
import ../state/library
import ../state/player
import ./help { Help }
import ./slider { Slider }

pub view Controls() {
  <section class="controls" aria-label="Controls">
    <div class="row">
      <button class="primary play" on.click={player.toggle()}>
        if player.is_playing {
          <Icon name={icons.pause}/> "Pause"
        } else {
          <Icon name={icons.play}/> "Play"
        }
      </button>
      <Slider>
        <span>"Tempo" <output>"{editor.grove.tempo} bpm"</output></span>
        <input
          type="range"
          aria-label="Tempo"
          min="60"
          max="160"
          value={editor.grove.tempo}
          on.input={editor.preview(Grove { ..editor.grove, tempo: value })}
        />
      </Slider>
    </div>
    <div class="segmented" role="group" aria-label="Time of day, which sets the scale">
      for hour in Hour.all {
        <button
          aria-pressed={editor.grove.hour == hour}
          on.click={editor.commit(Grove { ..editor.grove, hour })}
        >
          {hour.label}
        </button>
      }
    </div>
    <Tools/>
  </section>
}

view Tools() {
  var shows_help = false

  <div class="row tools">
    <Menu>
      view label() { <Icon name={icons.trees}/> "Groves" }
      for (name, grove) in presets key name {
        <MenuItem on.click={library.open_from_menu(grove)}>{name}</MenuItem>
      }
      <hr/>
      <MenuItem on.click={library.surprise()}>"Surprise me"</MenuItem>
      <MenuItem on.click={library.start_bare()}>"Start from nothing"</MenuItem>
    </Menu>
    <button
      class="ghost icon end"
      aria-label="Undo"
      data-tip="Undo"
      disabled={not editor.can_undo}
      on.click={editor.undo()}
    >
      <Icon name={icons.undo_2}/>
    </button>
    <button
      class="ghost icon"
      aria-label="Redo"
      data-tip="Redo"
      disabled={not editor.can_redo}
      on.click={editor.redo()}
    >
      <Icon name={icons.redo_2}/>
    </button>
    <button
      class="ghost icon"
      aria-label="Copy a link"
      data-tip="Copy a link to this grove"
      on.click={library.copy_link()}
    >
      <Icon name={icons.link}/>
    </button>
    <button
      class="ghost icon"
      aria-label="Help"
      data-tip="How it works"
      on.click={@shows_help = true}
    >
      <Icon name={icons.circle_question_mark}/>
    </button>
    if @shows_help { <Help on.close={@shows_help = false}/> }
  </div>
}
