// The top of the page, with the incident's title and what applies to all of it.
import icons { Icon }
import ../desk
import ../history
import ./files { FileButtons }

pub view Toolbar(children: view()) {
  <header class="toolbar">
    <hgroup>
      <p class="product">"Two outage timelines, merged"</p>
      <h1>{desk.incident.title}</h1>
    </hgroup>
    children()
    <div class="tools screen-only">
      <button
        class="ghost icon"
        aria-label="Undo"
        data-tip="Undo"
        disabled={not history.can_undo}
        on.click={desk.undo()}
      >
        <Icon name={icons.undo_2}/>
      </button>
      <button
        class="ghost icon"
        aria-label="Redo"
        data-tip="Redo"
        disabled={not history.can_redo}
        on.click={desk.redo()}
      >
        <Icon name={icons.redo_2}/>
      </button>
      <FileButtons/>
    </div>
  </header>
}
