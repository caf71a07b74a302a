// The controls that take a shift back in time.
import icons { Icon }
import widgets/dialog
import ../desk
import ./replay { Replay }

pub view GoingBack() {
  <button aria-label="Take back" disabled={not desk.can_take_back} on.click={desk.take_back()}>
    <Icon name={icons.undo_2}/>
    <span class="word">"Take back"</span>
  </button>
  <button aria-label="Rewind" on.click={desk.show_rewind(true)}>
    <Icon name={icons.rewind}/>
    <span class="word">"Rewind"</span>
  </button>
}

pub view Rewind() {
  var minute = desk.shift.film.size - 1

  <dialog.Dialog aria-label="The shift so far" class="rewind" on.close={desk.show_rewind(false)}>
    <Replay shift={desk.shift} minute={edit @minute} may_turn={true}>
      <button class="end" on.click={desk.show_rewind(false)}>"Close"</button>
    </Replay>
  </dialog.Dialog>
}
