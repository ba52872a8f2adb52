// The keyboard's shortcuts.
import widgets/shortcuts { Command, Listener }
import ../life/breed { Breed }
import ./game
import ./keeping
import ./press
import ./settings

pub type Action = choose(Breed) | wash | see_as_herd | pause | fast_forward | open(settings.Dialog)

pub const all: List<Command<Action>> = [
  Command { id: :choose(:toggenburg), label: "Toggenburgs", keys: "1" },
  Command { id: :choose(:saanen), label: "Saanens", keys: "2" },
  Command { id: :choose(:bagot), label: "Bagots", keys: "3" },
  Command { id: :choose(:guernsey), label: "Guernseys", keys: "4" },
  Command { id: :wash, label: "Bitter wash", keys: "w" },
  Command { id: :see_as_herd, label: "See as the herd does", keys: "e" },
  Command { id: :pause, label: "Pause", keys: "p" },
  Command { id: :fast_forward, label: "Fast forward", keys: "f" },
  Command { id: :open(:herd_book), label: "Herd book", keys: "b" },
  Command { id: :open(:ledger), label: "Ledger", keys: "l" },
  Command { id: :open(:help), label: "How to play", keys: "?" },
]

var listener = Listener()

pub fn press(event: KeyEvent) {
  if event.repeat or keeping.is_stopped { return }
  chosen = @listener.press(event, all) else return
  if game.market is not none and chosen is not :open(:ledger | :help) { return }
  match chosen {
    :choose(breed) => press.choose_herd(breed)
    :wash => press.toggle_brush()
    :see_as_herd => settings.toggle_herd_view()
    :pause => settings.toggle_pace(:paused)
    :fast_forward => settings.toggle_pace(:fast)
    :open(dialog) => settings.open(dialog)
  }
}
