// The browser has an Undo of its own, which would mix old typing with whatever the page has since
// put in a field. Its keys and menus take the page's steps instead, even when there's none to take.
import widgets/shortcuts
import ./desk

type Step = back | forward

table step_of_keys(keys: Str) -> Step? {
  "mod+z"                  => :back
  "mod+shift+z" or "mod+y" => :forward
  else                     => none
}

table step_of_input(input_type: Str) -> Step? {
  "historyUndo" => :back
  "historyRedo" => :forward
  else          => none
}

pub fn step_by_key(pressed: KeyEvent) {
  take_step(step_of_keys(shortcuts.keys_of(pressed) else "") else return)
  pressed.prevent_default()
}

pub fn step_by_menu(input: TextEvent) {
  take_step(step_of_input(input.input_type) else return)
  input.prevent_default()
}

// An extension can run the browser's Undo in a way that can't be prevented.
pub fn has_caused(input: TextEvent) -> Bool { step_of_input(input.input_type) is not none }

fn take_step(step: Step) {
  match step {
    :back => desk.step_back()
    :forward => desk.step_forward()
  }
}
