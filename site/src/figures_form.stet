// The part of the form where the figures, and the words that go with them, are typed.
import icons { Icon }
import extra/sortable { Sortable }
import widgets/toasts
import ./desk
import ./draft { Entry }
import ./edits
import ./pasting { Clipping, Column }
import ./text_field { TextField, type_in }
import ./whole

pub view FiguresForm() {
  fn add() {
    desk.apply(:add_entry)
    if desk.draft.entries.last() is some(added) { focus_name(added) }
  }

  <section class="stack" tabindex="-1">
    <hgroup>
      <h2>"The figures"</h2>
      <small class="muted">"Type, or paste from a spreadsheet."</small>
    </hgroup>
    <Sortable
      class="entries"
      items={desk.draft.entries}
      id={entry => entry.id}
      name={entry => entry.label}
      label="The figures"
      by_handle_only
      on.move={desk.apply(:move_entry(value))}
    >
      view row(entry) {
        if edits.position_of(desk.draft, entry.id) is some(at) {
          <EntryRow entry={entry} at={at}/>
        }
      }
    </Sortable>
    <div class="row">
      <button class="small" disabled={not edits.has_room(desk.draft)} on.click={add()}>
        <Icon name={icons.plus}/>"Add a figure"
      </button>
      <button class="small ghost" on.click={desk.apply(:sort_entries)}>
        <Icon name={icons.arrow_down_wide_narrow}/>"Largest first"
      </button>
    </div>
    <WholeFields/>
    <label class="inline">
      "What they count"
      <TextField field={:noun} placeholder="people, homes…"/>
    </label>
  </section>
}

pub fn focus_name(entry: Entry) { Window.focus(name_field(entry)) }

fn name_field(entry: Entry) -> HtmlName { "label-{entry.id}" }

view WholeFields() {
  <label class="inline">
    "Out of"
    <TextField
      field={:out_of}
      placeholder="100%, 650… (optional)"
      aria-invalid={desk.whole_advice is not none}
      aria-describedby="whole-advice"
    />
  </label>
  if desk.whole_advice is some(advice) {
    <small id="whole-advice" class="advice">{advice}</small>
  }
  if desk.draft.kind == :hundred and desk.draft.has_whole() {
    <label class="inline">
      "Call the rest"
      <TextField field={:rest_name} placeholder={whole.rest_name}/>
    </label>
  }
}

view EntryRow(entry: Entry, at: Size) {
  live advice = desk.left_out.first_where(other => other.id == entry.id)?.advice

  <div class="entry">
    <EntryField
      entry={entry}
      at={at}
      column={:names}
      id={name_field(entry)}
      aria-label="Name {at + 1}"
      placeholder="Name"
    />
    <EntryField
      entry={entry}
      at={at}
      column={:values}
      class="number"
      aria-label="Value {at + 1}"
      aria-invalid={@advice is not none}
      aria-describedby="advice-{entry.id}"
      placeholder="Value"
    />
    <button
      class="icon ghost small"
      aria-label="Remove figure {at + 1}"
      on.click={desk.apply(:remove_entry(entry.id))}
    >
      <Icon name={icons.x}/>
    </button>
    if @advice is some(advice) {
      <small id="advice-{entry.id}" class="advice">{advice}</small>
    }
  </div>
}

// A figure's name or value. The rules of pasting are all in pasting.stet.
view EntryField(entry: Entry, at: Size, column: Column, ...input) {
  fn before_paste(event: TextEvent) {
    selection = event.selection else panic("it's a text field")
    paste(pasting.read(event.text, column, selection) else return)
    event.prevent_default()
  }

  fn after_input(event: TextEvent, text: Text) {
    if event.input_type == "insertFromPaste"
        and pasting.read_result(text, entry, column) is some(clipping) {
      paste(clipping)
    } else {
      type_in(if column == :names { :label(entry.id) } else { :value(entry.id) }, event, text)
    }
  }

  fn paste(clipping: Clipping) {
    pasted = pasting.paste(desk.draft.entries, at, column, clipping) catch refusal {
      toasts.show(refusal.advice, kind: :warning)
      return
    }

    desk.apply(if pasted.is_new_list { :new_list(pasted.entries) } else { :pasted(pasted.entries) })
    for message in pasted.messages { toasts.show(message, kind: :warning) }
    if pasted.before_cursor is some(text) { Window.place_caret(name_field(entry), text) }
  }

  <input
    value={if column == :names { entry.label } else { entry.value }}
    on.paste={before_paste(event)}
    on.input={after_input(event, value)}
    ...
  />
}

pub view WordsForm() {
  <section class="stack">
    <h2>"The words"</h2>
    <label>
      "Headline"
      <TextField field={:headline}/>
    </label>
    <label>
      "Source" <TextField field={:source}/>
    </label>
  </section>
}
