// The keyboard's shortcuts, and the sheet that explains the game.
import icons { Icon }
import extra/gestures
import widgets/dialog
import widgets/shortcuts { Command }
import ./game
import ./hand
import ./tools { Tool }
import ./valley { Kind }

type Action =
  | choose(Tool)
  | steer(Int, Int)
  | tap
  | undo
  | choose_lot
  | release
  | send_first
  | pause
  | hurry
  | back_out
  | explain

const commands: List<Command<Action>> = [
  Command { id: :choose(:look), label: "Look", keys: "1" },
  Command { id: :choose(:street), label: "Street", keys: "2" },
  Command { id: :choose(:road), label: "Road", keys: "3" },
  Command { id: :choose(:widen), label: "Widen", keys: "4" },
  Command { id: :choose(:parking), label: "Parking", keys: "5" },
  Command { id: :steer(0, -1), label: "Cursor north", keys: "w" },
  Command { id: :steer(-1, 0), label: "Cursor west", keys: "a" },
  Command { id: :steer(0, 1), label: "Cursor south", keys: "s" },
  Command { id: :steer(1, 0), label: "Cursor east", keys: "d" },
  Command { id: :tap, label: "Tap there, or start or end a line", keys: "e" },
  Command { id: :undo, label: "Undo the latest work", keys: "z" },
  Command { id: :undo, label: "Undo the latest work", keys: "mod+z" },
  Command { id: :choose_lot, label: "Choose a lot for the house", keys: "c" },
  Command { id: :release, label: "Release its saved lot", keys: "r" },
  Command { id: :send_first, label: "Send the house first, or stop", keys: "f" },
  Command { id: :pause, label: "Pause or play", keys: "p" },
  Command { id: :hurry, label: "Hurry or slow down", keys: "h" },
  Command { id: :back_out, label: "Drop the line, the choosing or the house", keys: "escape" },
  Command { id: :explain, label: "How to play", keys: "?" },
]

var listener = shortcuts.Listener()
var is_open = false

pub fn press(event: KeyEvent) {
  if @listener.press(event, commands) is some(wanted) {
    // There's no redo, so a key that's held a little too long takes back just one work.
    if wanted != :undo or not event.repeat { perform(wanted) }
    return
  }

  // No control on the page has a use for the camera's keys, so they're the map's from any of them.
  (for_map, window) = (KeyEvent { ..event, target_is_self: true }, game.eye.window)
  if gestures.key(for_map, F64(window.x), F64(window.y)) is some(gesture) {
    game.move_camera(gesture)
  }
}

fn perform(wanted: Action) {
  match wanted {
    :choose(tool) => hand.choose(tool)
    :steer(east, south) => hand.move_cursor(east, south)
    :tap => hand.tap_cursor()
    :undo => hand.undo()
    :choose_lot => hand.start_choosing()
    :release => game.release_lot()
    :send_first => game.set_flag(not game.is_flagged)
    :pause => game.set_pace(if game.pace == :paused { :steady } else { :paused })
    :hurry => game.set_pace(if game.pace == :hurried { :steady } else { :hurried })
    :explain => @is_open = true
    :back_out => {
      hand.clear()
      if game.is_choosing { game.stop_choosing() } else { game.select(none) }
    }
  }
}

pub view Help() {
  <button
    class="ghost icon"
    aria-label="How to play"
    data-tip="How to play"
    on.click={@is_open = true}
  >
    <Icon name={icons.info}/>
  </button>
  if @is_open {
    <dialog.Dialog class="help" aria-label="Help" on.close={@is_open = false}>
      <h2 tabindex="-1" autofocus>"The riverbank is going, so the town must too"</h2>
      <Rules/>
      <shortcuts.Sheet class="wide-only" commands={commands}/>
      <button class="primary" on.click={@is_open = false}>"Back to the valley"</button>
    </dialog.Dialog>
  }
}

view Rules() {
  <p>
    "Drag streets out from the roads in the east. Each house is given a lot, from the far end of a "
    "street first, and sets off when its turn comes. Tap one to see its route."
  </p>
  <p>"A house can pass a standing one only if their widths add up to " <b>"14 m or less."</b></p>
  <ul class="legend" aria-label="Roof colors">
    for kind in Kind.all { <li class="roof-{kind.name}">"{kind.width} m"</li> }
  </ul>
  <p>
    "A corner with red bollards stops anything over 7 m, and so does a bend in a new street. Tap it "
    "to widen it. A parking bay takes a house that's in the way but can't go home yet. It goes in "
    "a field or on a free lot. Set it back from the road, or wide houses couldn't pass. No lots are "
    "staked beside a road, which leaves room for even the church."
  </p>
  <p>
    <b>"Undo"</b>
    " takes back your latest street, road, widening or bay, and then the one before. There's no "
    "redo. A work stays if a house has a lot on it, is using it or has no other way to go, so undo "
    "a slip soon, or pause while you build."
  </p>
  <p>
    "To say where a house goes, tap it, press " <b>"Choose lot"</b> " and tap a staked lot, which "
    "gets a pin. If the house has no route yet, the lot is saved and a way in is kept for it. "
    <b>"Release"</b> " frees a saved lot."
  </p>
  <p>
    <b>"Send first"</b>
    " puts a flag on a house. It gets first pick of lots, bays and trailers, and "
    "so do the houses that it's waiting for. While one of those waits for a gap in the traffic, the "
    "rest are held back. Double rings mark what holds it up, and the surveyor sees to those first."
  </p>
  <p>
    "Leave it alone and the surveyor takes over. Switch the surveyor off to do it all yourself."
  </p>
  <p class="wide-only">"The arrow keys pan the map, and + and − zoom it."</p>
}
