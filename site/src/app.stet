// One Icon Stands For chooses what each symbol of a pictogram should stand for.
import site
import widgets/toasts
import widgets/tooltips
import ./browser_undo { step_by_key, step_by_menu }
import ./figures_form { FiguresForm, WordsForm }
import ./masthead { Masthead }
import ./results { Results }
import ./space_form { LookForm, SpaceForm }

const config = site.Config { base: "./" }

view Page() {
  <div class="desk" on.keydown={step_by_key(event)} on.beforeinput={step_by_menu(event)}>
    <Masthead/>
    <aside class="form" aria-label="Your chart's settings">
      <FiguresForm/>
      <SpaceForm/>
      <LookForm/>
      <WordsForm/>
    </aside>
    <Results/>
    <toasts.ToastList/>
    <tooltips.Tooltips/>
  </div>
}
