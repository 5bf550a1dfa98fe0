// The keyboard's shortcuts.
import widgets/shortcuts { Command, Listener }
import ../rules/plan { Sharing }
import ../world/hand { Tool }
import ./guide
import ./press
import ./state
import ./toolbar { label_of }
import ./viewport

pub type Shortcut = tool(Tool) | put_back | pause | next_slot | switch_sharing | whole_scene | guide

pub live commands = Tool.all.map(tool => Command {
  id: Shortcut.tool(tool),
  label: label_of(tool),
  keys: "{Int(tool) + 1}",
})
  + [
    Command { id: Shortcut.put_back, label: "Put back", keys: "mod+z" },
    Command { id: Shortcut.pause, label: "Pause or play", keys: "p" },
    Command { id: Shortcut.next_slot, label: "Next slot", keys: "n" },
    Command { id: Shortcut.switch_sharing, label: "Switch how turns are shared", keys: "t" },
    Command { id: Shortcut.whole_scene, label: "Show the whole scene", keys: "0" },
    Command { id: Shortcut.guide, label: "How it works", keys: "?" },
  ]

var listener = Listener()

pub fn run_shortcut(event: KeyEvent) {
  if event.repeat { return }
  match @listener.press(event, @commands) else return {
    :tool(tool) => state.choose(tool)
    :put_back => press.put_back()
    :pause => state.toggle_pause()
    :next_slot => state.step_one_slot()
    :switch_sharing => state.share_turns(after(state.world.survey.plan.sharing))
    :whole_scene => viewport.show_whole_scene()
    :guide => guide.open()
  }
}

table after(sharing: Sharing) -> Sharing {
  :one_each  => :by_load
  :by_load   => :as_needed
  :as_needed => :one_each
}
