// The keyboard's shortcuts.
import widgets/shortcuts { Command }
import ./game
import ./sound

pub type Action = throw | skip | take_advice | toggle_sound

pub const commands: List<Command<Action>> = [
  Command { id: Action.throw, label: "Throw", keys: "t" },
  Command { id: Action.skip, label: "Skip to the landing", keys: "s" },
  Command { id: Action.take_advice, label: "Take the coach's advice", keys: "c" },
  Command { id: Action.toggle_sound, label: "Turn the sound off or on", keys: "m" },
]

var listener = shortcuts.Listener()

pub fn press(event: KeyEvent) {
  // A key that's held down mustn't use up the set.
  if event.repeat { return }
  chosen = @listener.press(event, commands) else return
  match chosen {
    :throw => game.throw()
    :skip => game.land()
    :take_advice => game.take_advice()
    :toggle_sound => sound.toggle()
  }
}
