// The keyboard's shortcuts, and the dialog that lists them with the rules.
import icons { Icon }
import widgets/dialog
import widgets/shortcuts { Command }
import ../desk
import ./guide { Guide }

type Action = pause | speed(Int) | take_back | help

live commands = [
  Command { id: Action.pause, label: "Pause, or go on", keys: "p" },
  Command { id: Action.speed(1), label: "Normal speed", keys: "1" },
  Command { id: Action.speed(2), label: "Twice as fast", keys: "2" },
  Command { id: Action.speed(4), label: "Four times as fast", keys: "4" },
  Command { id: Action.take_back, label: "Take back the latest order", keys: "z" },
  Command { id: Action.help, label: "Help", keys: "?" },
].filter(command => command.id != :take_back or desk.may_go_back)

var listener = shortcuts.Listener()

pub fn press(key: KeyEvent) {
  if desk.mode == :welcome { return }
  match (@listener.press(key, @commands) else return) {
    :pause => desk.toggle_pause()
    :speed(times) => desk.set_speed(times)
    :take_back => desk.take_back()
    :help => desk.show_help(true)
  }
}

pub view Help() {
  <dialog.Dialog aria-label="Help" style.width="44rem" on.close={desk.show_help(false)}>
    <div
      class="stack"
      // The focus would otherwise start on the button, and scroll the dialog to its end.
      autofocus
      tabindex="-1"
      style.outline="none"
      style.scroll-margin="4rem"
      on.keydown.enter.prevent={desk.show_help(false)}
    >
      <Guide/>
      <p>
        "The shift ends when the last train has gone, or at 14:00. You can give orders during a "
        "pause. A train stays in its tunnel while the track outside is taken, so to keep room for "
        "shunting at Alder or Cedar, clear the signal that leads to the tunnel."
      </p>
      <p>
        <Icon name={icons.undo_2}/>
        " “Take back” returns to just before your latest order. "
        <Icon name={icons.rewind}/>
        " “Rewind” opens a replay, where “Work from here” returns to the minute shown. The report "
        "has that too, and “Go back” returns to five minutes before a delay. A shift that has gone "
        "back is practice, and never sets a best score. The lesson has no going back."
      </p>
      <p>"The browser saves your shift as you go, and the first screen offers to go on with it."</p>
      <shortcuts.Sheet commands={@commands}/>
      <button class="primary" on.click={desk.show_help(false)}>"Back to work"</button>
    </div>
  </dialog.Dialog>
}
