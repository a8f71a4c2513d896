// Ties a text field to its part of the draft.
import ./browser_undo
import ./desk
import ./edits { Field }

pub view TextField(field: Field, ...input) {
  <input value={text_in(field)} on.input={type_in(field, event, value)} .../>
}

pub fn text_in(field: Field) -> Text {
  edits.text_of(desk.draft, field) else panic("only an entry's fields can be removed")
}

// What the browser's own Undo leaves in a field is ignored, so it goes back to the draft's text.
pub fn type_in(field: Field, input: TextEvent, text: Text) {
  if not browser_undo.has_caused(input) { desk.apply(:typed(field, text)) }
}
