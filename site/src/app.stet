// A game of parking more cars than fit. The rules are in rules/, the state is in game.stet, and
// the drawings and panels are in views/.
import widgets/dialog
import widgets/shortcuts
import widgets/tooltips
import ./game
import ./views/desk { Desk }
import ./views/key { Key }
import ./views/masthead { Masthead, Till }
import ./views/menu { Menu }
import ./views/replay { ReplayControls }
import ./views/results { Receipt, Stubs }
import ./views/scene { Scene }

type Command = pause | hurry | valets_choice | bring_up | put_down | toggle_replay

const commands: List<shortcuts.Command<Command>> = [
  shortcuts.Command { id: :pause, label: "Pause, and keep giving orders", keys: "p" },
  shortcuts.Command { id: :hurry, label: "Hurry the clock", keys: "h" },
  shortcuts.Command { id: :valets_choice, label: "Valet's choice", keys: "v" },
  shortcuts.Command { id: :bring_up, label: "Bring it up", keys: "b" },
  shortcuts.Command { id: :put_down, label: "Put down a car", keys: "escape" },
]

const replay_commands: List<shortcuts.Command<Command>> = [
  shortcuts.Command { id: :toggle_replay, label: "Pause or play the replay", keys: "p" },
]

var listener = shortcuts.Listener()

fn press(key: KeyEvent) {
  if game.phase == :menu or key.repeat { return }
  offered = if game.phase == :replay { replay_commands } else { commands }
  command = @listener.press(key, offered) else return
  match command {
    :pause => game.set_paused(not game.is_paused)
    :hurry => game.toggle_hurry()
    :valets_choice => game.let_valet_choose()
    :bring_up => game.bring_up()
    :put_down => game.put_down()
    :toggle_replay => game.toggle_replay()
  }
}

view Page() {
  <main class="dark page" on.keydown={press(event)}>
    <Masthead/>
    if game.phase != :menu { <Till/> }
    <div class="stage">
      <Scene/>
      if game.phase == :replay { <ReplayControls/> }
    </div>
    if game.phase != :replay { <Key/> }
    <aside class="desk">
      match game.phase {
        :menu => <Menu/>
        :playing => <Desk/>
        :replay => <Receipt/>
      }
    </aside>
    if game.phase == :replay { <Stubs/> }
    <dialog.ConfirmDialog/>
    <tooltips.Tooltips/>
  </main>
}
