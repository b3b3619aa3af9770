// The next thing to try, and the list of what has been discovered.
import icons { Icon }
import widgets/dialog
import widgets/toasts
import ./animal/cell
import ./animal/pacemaker
import ./animal/ring
import ./aquarium
import ./input/keys { KeyList }
import ./input/zoom
import ./journal { Note }
import ./words

live found = aquarium.tank.journal.notes

task announce {
  for count in 0..Note.all.size {
    await until @found.size > count
    toasts.show("{@found[count].title}. {journal.lesson(@found[count])}", duration: 7s)
  }
}

pub view Hint() {
  live next = aquarium.tank.journal.next_to_find()

  <p id="hint">
    if @next is some(note) {
      {journal.hint(note)}
    } else {
      "You've seen it all. Stay as long as you like."
    }
  </p>
}

pub view FieldNotes() {
  var is_open = false

  fn open() {
    zoom.allow()
    @is_open = true
  }

  action close() {
    skip if running

    await zoom.forbid()
    @is_open = false
  }

  <button on.click={open()}>
    <Icon name={icons.notebook_pen}/>
    "Notes {@found.size}/{Note.all.size}"
  </button>
  if @is_open {
    <dialog.Dialog aria-label="Field notes" on.close={close()}>
      <header class="row">
        <h2>"Field notes"</h2>
        <button class="ghost icon end" aria-label="Close" on.click={close()}>
          <Icon name={icons.x}/>
        </button>
      </header>
      <p class="muted">
        "A ring of {ring.size} nerve cells runs round its hem. A cell that fires curls the skirt, "
        "wakes its neighbors, and then has to rest for {cell.rest_ticks} ticks, of which there are "
        "{pacemaker.ticks_per_second} a second. Those curls are all that moves it."
      </p>
      <p id="tally">{words.tally(aquarium.tank.food)}</p>
      <ul class="notes">
        for note in Note.all { <Entry note={note} is_found={@found.has(note)}/> }
      </ul>
      <KeyList/>
    </dialog.Dialog>
  }
}

view Entry(note: Note, is_found: Bool) {
  <li class.found={is_found}>
    <span role="img" aria-label={if is_found { "Seen" } else { "Not seen yet" }}>
      <Icon name={if is_found { icons.circle_check } else { icons.circle_dashed }}/>
    </span>
    <h3>{note.title}</h3>
    <p>
      {if is_found { journal.lesson(note) } else { journal.hint(note) }}
    </p>
  </li>
}
