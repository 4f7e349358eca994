import icons { Icon }
import ../session
import ./add_ideas { AddIdeasDialog }
import ./more_menu { MoreMenu }

pub view Toolbar() {
  var is_adding = false

  <header class="toolbar">
    <h1><img src="/icon.svg" alt=""/><span>"Which Comes First"</span></h1>
    <button
      class="ghost icon"
      aria-label="Undo"
      data-tip="Undo"
      disabled={not session.can_undo}
      on.click={session.step_back()}
    >
      <Icon name={icons.undo_2}/>
    </button>
    <button
      class="ghost icon"
      aria-label="Redo"
      data-tip="Redo"
      disabled={not session.can_redo}
      on.click={session.step_forward()}
    >
      <Icon name={icons.redo_2}/>
    </button>
    <button on.click={@is_adding = true}><Icon name={icons.plus}/>"Add ideas"</button>
    <MoreMenu/>
  </header>
  if @is_adding {
    <AddIdeasDialog on.close={@is_adding = false}/>
  }
}
