// One Icon Stands For chooses what each symbol of a pictogram should stand for.
import site
import widgets/toasts
import widgets/tooltips
import ./figures_form { FiguresForm, WordsForm }
import ./masthead { Masthead }
import ./results { Results }
import ./space_form { LookForm, SpaceForm }

const config = site.Config { base: "./" }

view Page() {
  <div class="desk">
    <Masthead/>
    <aside class="form" aria-label="Your chart's settings">
      <FiguresForm/>
      <SpaceForm/>
      <LookForm/>
      <WordsForm/>
    </aside>
    <Results/>
    <toasts.ToastList/>
    <tooltips.Tooltips/>
  </div>
}
