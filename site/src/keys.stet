// The keyboard shortcuts.
import widgets/shortcuts { Command, Listener }
import ./brushes
import ./hand
import ./strains { Strain }
import ./stroke { Brush }
import ./studio
import ./timeline

pub type Action = pick(Brush) | play | undo | redo | drop_stroke

pub live commands: List<Command<Action>> = [
  mold_command(:verdigris, "1"),
  mold_command(:sulfur, "2"),
  mold_command(:bishop, "3"),
  mold_command(:ink, "4"),
  mold_command(:veil, "5"),
  Command { id: :pick(:salt), label: "Salt", keys: "s" },
  Command { id: :pick(:bruise), label: "Bruise", keys: "b" },
  Command { id: :pick(:cloth), label: "Cloth", keys: "c" },
  Command { id: :play, label: "Grow or pause", keys: "g" },
  Command { id: :undo, label: "Undo", keys: "mod+z" },
  Command { id: :redo, label: "Redo", keys: "mod+shift+z" },
  Command { id: :drop_stroke, label: "Drop the stroke you’re making", keys: "escape" },
]

var listener = Listener()

fn mold_command(strain: Strain, keys: shortcuts.Keys) -> Command<Action> {
  Command { id: :pick(:mold(strain)), label: strain.title, keys }
}

pub fn press(event: KeyEvent) {
  // Lands on counts as a text field, but nothing is typed there, so the keys should go on working.
  pressed = @listener.press(KeyEvent { ..event, in_text_field: false }, @commands) else return
  match pressed {
    :pick(brush) => brushes.choose(brush)
    :play => timeline.play_or_pause()
    :undo => studio.step_back()
    :redo => studio.step_forward()
    :drop_stroke => hand.drop_stroke()
  }
}
