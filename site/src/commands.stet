// What the keyboard and the palette can do.
import widgets/shortcuts { Command }
import ./collection
import ./navigation
import ./rules/ids { Id }
import ./words { full_name }

pub type Action = find | undo | redo | help | show(Id)

pub const with_keys: List<Command<Action>> = [
  Command { id: :find, label: "Find a file", keys: "mod+k" },
  Command { id: :undo, label: "Undo", keys: "mod+z" },
  Command { id: :redo, label: "Redo", keys: "mod+shift+z" },
  Command { id: :help, label: "How it works", keys: "?" },
]

pub live files = collection.survey.entries.map(file => Command {
  id: Action.show(file.holding.id),
  label: full_name(collection.survey, file),
})

pub var is_finding = false
pub var shows_help = false

pub fn run(chosen: Action) {
  match chosen {
    :find => @is_finding = true
    :undo => collection.step_back()
    :redo => collection.step_forward()
    :help => @shows_help = true
    :show(id) => navigation.show_file(id)
  }
}

pub fn dismiss() { (@is_finding, @shows_help) = (false, false) }
