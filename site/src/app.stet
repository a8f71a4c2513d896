// One Icon Stands For chooses what each symbol of a pictogram should stand for.
import site
import widgets/toasts
import ./figures_form { FiguresForm, WordsForm }
import ./results { Results }
import ./space_form { LookForm, SpaceForm }

const config = site.Config { base: "./" }

view Page() {
  <div class="desk">
    <header class="masthead">
      <h1>"One Icon Stands For"</h1>
      <p>"The pictogram that fits your column and bends your figures least."</p>
    </header>
    <aside class="form" aria-label="Your chart's settings">
      <FiguresForm/>
      <SpaceForm/>
      <LookForm/>
      <WordsForm/>
    </aside>
    <Results/>
    <toasts.ToastList/>
  </div>
}
