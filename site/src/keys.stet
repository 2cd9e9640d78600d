// The keyboard. One list feeds both the keys and the help sheet.
import browser
import widgets/shortcuts { Command }
import ./game
import ./rules/grid { Heading }
import ./views/chart_frame
import ./views/helm
import ./views/help

pub type Action =
  | sound
  | steer(Heading)
  | take_back
  | move_pin(Int, Int)
  | turn_wind(Int, Int)
  | overlay
  | heights
  | help

fn Action.is_arrow(self) -> Bool { self is :move_pin(_, _) | :turn_wind(_, _) }

// The helm's keys lie on the keyboard as its buttons do on the page.
const helm_keys: List<Text> = ["q", "w", "e", "a", "s", "d", "z", "x", "c"]

table Arrow | key: Str | toward: Str | east: Int | south: Int {
  up        | "up"     | "north"     | 0         | -1
  down      | "down"   | "south"     | 0         | 1
  left      | "left"   | "west"      | -1        | 0
  right     | "right"  | "east"      | 1         | 0
}

// Dropping the mail or a parcel can't be undone, so neither has a key to hit by mistake.
pub fn commands() -> List<Command<Action>> {
  var all: List<Command<Action>> = [Command { id: :sound, label: "Lower the line", keys: "l" }]
  for i, heading in Heading.all {
    all.push(Command { id: :steer(heading), label: helm.order_name(heading), keys: helm_keys[i] })
  }

  all.push(Command { id: :take_back, label: "Take back", keys: "u" })

  for arrow in Arrow.all {
    id = Action.move_pin(arrow.east, arrow.south)
    all.push(Command { id, label: "Move the pin {arrow.toward}", keys: arrow.key })
  }

  for arrow in Arrow.all {
    id = Action.turn_wind(arrow.east, arrow.south)
    all.push(Command { id, label: "More wind {arrow.toward}", keys: "shift+{arrow.key}" })
  }

  all + [
    Command { id: :overlay, label: "Overlay", keys: "o" },
    Command { id: :heights, label: "Spot heights", keys: "h" },
    Command { id: :help, label: "How to play", keys: "?" },
  ]
}

pub fn run(action: Action, is_repeat: Bool) {
  // A key that's held down a moment too long mustn't spend the whole day.
  if is_repeat and action is not :move_pin(_, _) { return }
  match action {
    :sound => game.give(:sound)
    :steer(heading) => game.give(:steer(heading))
    :take_back => game.give(:take_back)
    :move_pin(east, south) => game.move_pin(east, south)
    :turn_wind(east, south) => game.turn_wind(east, south)
    :overlay => game.show_overlay(not game.shows_overlay)
    :heights => game.show_heights(not game.shows_heights)
    :help => help.open()
  }

  if action.is_arrow() { chart_frame.show_pin() }
}

// A zoomed chart would pan with the arrows, and the page would never hear them. So while there's a
// track to trace, they're taken on their way in.
pub fn intercept_arrows(chart: HTMLElement) {
  chart.on_keydown(event => {
    action = action_for(event) else return
    if not game.can_trace or not action.is_arrow() { return }
    event.prevent_default()
    event.stop_propagation()
    run(action, event.repeat)
  }, capture: true)
}

fn action_for(event: KeyboardEvent) -> Action? {
  pressed = try shortcuts.keys_of(KeyEvent {
    key: event.key,
    shift: event.shift_key,
    ctrl: event.ctrl_key,
    alt: event.alt_key,
    meta: event.meta_key,
  })

  commands().first_where(command => command.keys == pressed)?.id
}
