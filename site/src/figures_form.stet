// The part of the form where the figures, and the words that go with them, are typed.
import icons { Icon }
import extra/sortable { Sortable }
import widgets/toasts
import ./desk
import ./draft { Entry }
import ./edits
import ./pasting
import ./tally

pub view FiguresForm() {
  fn add() {
    desk.apply(:add_entry)
    if desk.draft.entries.last() is some(added) { Window.focus("label-{added.id}") }
  }

  <section class="stack" tabindex="-1">
    <hgroup>
      <h2>"The figures"</h2>
      <small class="muted">"Type, or paste from a spreadsheet."</small>
    </hgroup>
    <Sortable
      class="entries"
      items={desk.draft.entries}
      id={entry => entry.id}
      name={entry => entry.label}
      label="The figures"
      by_handle_only
      on.move={desk.apply(:move_entry(value))}
    >
      view row(entry) {
        if edits.position_of(desk.draft, entry.id) is some(at) {
          <EntryRow entry={entry} number={at + 1}/>
        }
      }
    </Sortable>
    <div class="row">
      <button class="small" disabled={not edits.has_room(desk.draft)} on.click={add()}>
        <Icon name={icons.plus}/>"Add a figure"
      </button>
      <button class="small ghost" on.click={desk.apply(:sort_entries)}>
        <Icon name={icons.arrow_down_wide_narrow}/>"Largest first"
      </button>
    </div>
    <WholeFields/>
    <label class="inline">
      "What they count"
      <input
        placeholder="people, homes…"
        value={desk.draft.noun}
        on.input={desk.type_in(:noun, event, value)}
      />
    </label>
  </section>
}

view WholeFields() {
  <label class="inline">
    "Out of"
    <input
      placeholder="100%, 650… (optional)"
      aria-invalid={desk.whole_advice is not none}
      aria-describedby="whole-advice"
      value={desk.draft.out_of}
      on.input={desk.type_in(:out_of, event, value)}
    />
  </label>
  if desk.whole_advice is some(advice) {
    <small id="whole-advice" class="advice">{advice}</small>
  }
  if desk.draft.kind == :hundred and desk.draft.has_whole() {
    <label class="inline">
      "Call the rest"
      <input
        placeholder={tally.rest_name}
        value={desk.draft.rest_name}
        on.input={desk.type_in(:rest_name, event, value)}
      />
    </label>
  }
}

view EntryRow(entry: Entry, number: Int) {
  live advice = desk.left_out.first_where(other => other.id == entry.id)?.advice

  fn paste(pasted: TextEvent, column: pasting.Column) {
    match pasting.read(pasted.text, column) {
      :plain_text => return
      :words(words) => paste_in_name(words, pasted.selection else panic("a name is a text field"))
      :cells(lines) => paste_cells(number - 1, column, lines)
    }

    pasted.prevent_default()
  }

  fn paste_in_name(words: Str, selection: (Int, Int)) {
    before_cursor = entry.label[..selection.0] + words
    paste_cells(number - 1, :names, [[before_cursor + entry.label[selection.1..]]])
    Window.place_caret("label-{entry.id}", before_cursor)
  }

  // The browser pastes plain text by itself, but if that's blank it can erase a name or a row too.
  fn enter(input: TextEvent, column: pasting.Column, text: Text) {
    is_blank_paste = input.input_type == "insertFromPaste" and text.is_blank()
    if is_blank_paste and (column == :names or entry.label.is_blank()) {
      paste_cells(number - 1, column, [[text]])
    } else {
      desk.type_in(if column == :names { :label(entry.id) } else { :value(entry.id) }, input, text)
    }
  }

  <div class="entry">
    <input
      id="label-{entry.id}"
      aria-label="Name {number}"
      placeholder="Name"
      value={entry.label}
      on.input={enter(event, :names, value)}
      on.paste={paste(event, :names)}
    />
    <input
      class="number"
      aria-label="Value {number}"
      aria-invalid={@advice is not none}
      aria-describedby="advice-{entry.id}"
      placeholder="Value"
      value={entry.value}
      on.input={enter(event, :values, value)}
      on.paste={paste(event, :values)}
    />
    <button
      class="icon ghost small"
      aria-label="Remove figure {number}"
      on.click={desk.apply(:remove_entry(entry.id))}
    >
      <Icon name={icons.x}/>
    </button>
    if @advice is some(advice) {
      <small id="advice-{entry.id}" class="advice">{advice}</small>
    }
  </div>
}

fn paste_cells(at: Size, column: pasting.Column, lines: [List<Text>]) {
  pasted = pasting.paste(desk.draft.entries, at, column, lines) catch refusal {
    toasts.show(refusal.advice, kind: :warning)
    return
  }

  losses = pasting.losses(desk.draft.entries, pasted.entries)
  desk.apply(if pasted.is_new_list { :new_list(pasted.entries) } else { :pasted(pasted.entries) })
  for loss in losses { toasts.show(loss, kind: :warning) }
}

pub view WordsForm() {
  <section class="stack">
    <h2>"The words"</h2>
    <label>
      "Headline"
      <input value={desk.draft.headline} on.input={desk.type_in(:headline, event, value)}/>
    </label>
    <label>
      "Source" <input value={desk.draft.source} on.input={desk.type_in(:source, event, value)}/>
    </label>
  </section>
}
