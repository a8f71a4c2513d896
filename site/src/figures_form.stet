// The part of the form where the figures, and the words that go with them, are typed.
import icons { Icon }
import extra/data_table/clipboard_text
import extra/sortable { Sortable }
import widgets/toasts
import ./desk
import ./draft { Entry }
import ./edits
import ./pasting

pub view FiguresForm() {
  fn add() {
    desk.apply(:add_entry)
    if desk.draft.entries.last() is some(added) { Window.focus("label-{added.id}") }
  }

  <section class="stack" tabindex="-1">
    <hgroup>
      <h2>"The figures"</h2>
      <small class="muted">"Type, or paste from a spreadsheet."</small>
    </hgroup>
    <Sortable
      class="entries"
      items={desk.draft.entries}
      id={entry => entry.id}
      name={entry => entry.label}
      label="The figures"
      by_handle_only
      on.move={desk.apply(:move_entry(value))}
    >
      view row(entry) {
        if edits.position_of(desk.draft, entry.id) is some(at) {
          <EntryRow entry={entry} number={at + 1}/>
        }
      }
    </Sortable>
    <div class="row">
      <button class="small" disabled={not edits.has_room(desk.draft)} on.click={add()}>
        <Icon name={icons.plus}/>"Add a figure"
      </button>
      <button class="small ghost" on.click={desk.apply(:sort_entries)}>
        <Icon name={icons.arrow_down_wide_narrow}/>"Largest first"
      </button>
    </div>
    <label class="inline">
      "What they count"
      <input
        placeholder="people, homes…"
        value={desk.draft.noun}
        on.input={desk.apply(:typed(:noun, value))}
      />
    </label>
  </section>
}

view EntryRow(entry: Entry, number: Int) {
  live advice = desk.left_out.first_where(other => other.id == entry.id)?.advice

  fn paste(pasted: TextEvent, column: pasting.Column) {
    lines = clipboard_text.read(pasted.text)
    if lines.sum(cells => cells.size) <= 1 { return }
    pasted.prevent_default()
    entries = pasting.paste(desk.draft.entries, number - 1, column, lines) catch refusal {
      toasts.show(refusal.advice, kind: :warning)
      return
    }

    desk.apply(:pasted(entries))
  }

  <div class="entry">
    <input
      id="label-{entry.id}"
      aria-label="Name {number}"
      placeholder="Name"
      value={entry.label}
      on.input={desk.apply(:typed(:label(entry.id), value))}
      on.paste={paste(event, :names)}
    />
    <input
      class="number"
      aria-label="Value {number}"
      aria-invalid={@advice is not none}
      aria-describedby="advice-{entry.id}"
      placeholder="Value"
      value={entry.value}
      on.input={desk.apply(:typed(:value(entry.id), value))}
      on.paste={paste(event, :values)}
    />
    <button
      class="icon ghost small"
      aria-label="Remove figure {number}"
      on.click={desk.apply(:remove_entry(entry.id))}
    >
      <Icon name={icons.x}/>
    </button>
    if @advice is some(advice) {
      <small id="advice-{entry.id}" class="advice">{advice}</small>
    }
  </div>
}

pub view WordsForm() {
  <section class="stack">
    <h2>"The words"</h2>
    <label>
      "Headline"
      <input value={desk.draft.headline} on.input={desk.apply(:typed(:headline, value))}/>
    </label>
    <label>
      "Source" <input value={desk.draft.source} on.input={desk.apply(:typed(:source, value))}/>
    </label>
  </section>
}
