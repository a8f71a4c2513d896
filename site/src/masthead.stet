// The page's title, and the commands that act on the whole draft.
import icons { Icon }
import widgets/menus
import ./desk
import ./earlier
import ./examples { Example }
import ./figures_form

pub view Masthead() {
  <header class="masthead">
    <h1>"One Icon Stands For"</h1>
    <p>"The pictogram that fits your column and bends your figures least."</p>
    <div class="row">
      <button
        class="ghost icon"
        aria-label="Undo"
        data-tip="Undo"
        disabled={not desk.can_undo}
        on.click={desk.step_back()}
      >
        <Icon name={icons.undo_2}/>
      </button>
      <button
        class="ghost icon"
        aria-label="Redo"
        data-tip="Redo"
        disabled={not desk.can_redo}
        on.click={desk.step_forward()}
      >
        <Icon name={icons.redo_2}/>
      </button>
      <menus.Menu>
        view label() { "Examples" <Icon name={icons.chevron_down}/> }
        for example in Example.all {
          <menus.MenuItem on.click={desk.apply(:start_from(example.draft()))}>
            {example.label}
          </menus.MenuItem>
        }
      </menus.Menu>
      <menus.Menu popup_class="earlier" disabled={desk.earlier_charts.is_empty()}>
        view label() { "Earlier charts" <Icon name={icons.chevron_down}/> }
        for i, chart in desk.earlier_charts key i {
          <menus.MenuItem on.click={desk.apply(:start_from(chart))}>
            {earlier.title(chart)}
          </menus.MenuItem>
        }
      </menus.Menu>
      <button on.click={start_afresh()}>"New chart"</button>
    </div>
    <a class="narrow-only" href="#charts">"Skip to the charts"</a>
  </header>
}

fn start_afresh() {
  desk.apply(:start_from(examples.blank(desk.draft)))
  if desk.draft.entries.first() is some(first) { figures_form.focus_name(first) }
}
