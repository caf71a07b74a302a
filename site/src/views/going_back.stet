// The controls that take a shift back in time.
import icons { Icon }
import ../desk

pub view GoingBack() {
  <button
    aria-label="Take back"
    disabled={not desk.can_take_back}
    on.click={desk.take_back()}
  >
    <Icon name={icons.undo_2}/>
    <span class="word">"Take back"</span>
  </button>
}
