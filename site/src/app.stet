// One Icon Stands For chooses what each symbol of a pictogram should stand for.
import site
import ./desk
import ./drawing { Drawing }
import ./figures_form { FiguresForm, WordsForm }
import ./preview { Preview }

const config = site.Config { base: "./" }

view Page() {
  <div class="desk">
    <header class="masthead">
      <h1>"One Icon Stands For"</h1>
      <p>"The pictogram that fits your column and bends your figures least."</p>
    </header>
    <aside class="form" aria-label="Your chart's settings">
      <FiguresForm/>
      <WordsForm/>
    </aside>
    <main>
      if desk.ranked.first() is some(best) {
        <Preview chart={best} drawn={Drawing(best, best.layouts[0], desk.draft.ink)}/>
      }
    </main>
  </div>
}
