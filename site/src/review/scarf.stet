// The evening as the aunt knitted it, with a stripe for each turn.
import icons { Icon }
import widgets/list_keys
import ../rules/review { Note }
import ./remarks { Mark, mark }

pub view Scarf(notes: [Note], edit selected: Size) {
  fn follow_key(event: KeyEvent) {
    move = list_keys.move_for(event.key, :row) else return
    event.prevent_default()
    @selected = list_keys.item_after(move, @selected, notes.size, :stop, _ => true) else @selected
    Window.focus("turn-{@selected + 1}")
  }

  <div class="scarf" role="group" aria-label="Turns" on.keydown={follow_key(event)}>
    for at, note in notes key at {
      is_knowable = not note.knowable.is_empty()
      <button
        id="turn-{at + 1}"
        class="plain stripe {mark(note).wool}"
        aria-label="Turn {at + 1}: {mark(note).label}"
        aria-description={if is_knowable { "A match was knowable" }}
        aria-pressed={at == @selected}
        tabindex={if at == @selected { 0 } else { -1 }}
        on.click={@selected = at}
      >
        if is_knowable { <span class="bobble"></span> }
        <Icon name={mark(note).icon}/>
        {at + 1}
      </button>
    }
  </div>
  <ul class="legend">
    <li><span class="bobble"></span>"A match was knowable"</li>
    for kind in Mark.all if notes.any(note => mark(note) == kind) {
      <li class={kind.wool}><Icon name={kind.icon}/>{kind.label}</li>
    }
  </ul>
}
