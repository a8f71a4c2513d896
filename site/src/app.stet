// One Icon Stands For chooses what each symbol of a pictogram should stand for.
import site
import widgets/shortcuts
import widgets/toasts
import widgets/tooltips
import ./desk
import ./figures_form { FiguresForm, WordsForm }
import ./masthead { Masthead }
import ./results { Results }
import ./space_form { LookForm, SpaceForm }

const config = site.Config { base: "./" }

view Page() {
  <div class="desk" on.keydown={step_by_key(event)} on.beforeinput={step_by_menu(event)}>
    <Masthead/>
    <aside class="form" aria-label="Your chart's settings">
      <FiguresForm/>
      <SpaceForm/>
      <LookForm/>
      <WordsForm/>
    </aside>
    <Results/>
    <toasts.ToastList/>
    <tooltips.Tooltips/>
  </div>
}

// The browser has a history of its own, which would mix old typing with whatever the page has since
// put in a field. So it's kept from running, even when the page has no step to take.
fn step_by_key(pressed: KeyEvent) {
  match shortcuts.keys_of(pressed) else "" {
    "mod+z" => desk.step_back()
    "mod+shift+z" | "mod+y" => desk.step_forward()
    else => return
  }

  pressed.prevent_default()
}

fn step_by_menu(input: TextEvent) {
  match input.input_type {
    "historyUndo" => desk.step_back()
    "historyRedo" => desk.step_forward()
    else => return
  }

  input.prevent_default()
}
