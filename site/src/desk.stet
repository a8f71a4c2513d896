// The page's state: the draft, the charts that follow from it, and those that were set aside.
import json
import storage
import extra/undo
import ./draft { Draft }
import ./earlier { Earlier }
import ./edits { Edit, Field }
import ./examples { Example }
import ./search

live saved = storage.slot(
  "draft",
  Example.homes.draft(),
  from_text: read_draft,
  on.outside_change: forget_history(),
)

var history = undo.History<Draft>.new()

// These are kept apart from the draft, so that Undo and Redo leave them alone.
live saved_earlier = storage.slot("earlier", Earlier(), from_text: read_earlier)
pub live earlier_charts = @saved_earlier.value.charts

// The field that the last change was typed in, so that a run of typing is one step to undo.
var typing_in: Field? = none

pub live can_undo = @history.can_undo()
pub live can_redo = @history.can_redo()

pub live draft = @saved.value
live readings = @draft.readings()
pub live left_out = @readings.left_out
pub live whole_advice: Text? = if @readings.out_of is :refused(advice) { advice } else { none }
pub live trials = if @draft.brief() is some(brief) { search.try_all(brief) } else { [] }
pub live ranked = search.rank(@trials)

// While the designer's pick doesn't fit, the best chart stands in for it.
pub live chosen = @ranked.first_where(tried => tried.id() == @draft.picked_id) else @ranked.first()

pub fn apply(change: Edit) {
  before = copy @draft
  if change is :start_from(_) { @saved_earlier.change(it => it.set_aside(before)) }
  @saved.change(it => edits.apply(edit it, change))
  if @draft == before { return }

  field: Field? = if change is :typed(typed_in, _) { typed_in } else { none }
  if field is none or field != @typing_in { @history.record(before) }
  @typing_in = field
}

pub fn step_back() {
  var restored = copy @draft
  if @history.undo(edit restored) { restore(restored) }
}

pub fn step_forward() {
  var restored = copy @draft
  if @history.redo(edit restored) { restore(restored) }
}

fn restore(restored: Draft) {
  @saved.set(restored)
  @typing_in = none
}

fn read_draft(text: Str) -> Draft? { json.try_decode<Draft>(text)?.with_one_line_names() }

fn read_earlier(text: Str) -> Earlier? { json.try_decode<Earlier>(text)?.with_one_line_names() }

// Undo would otherwise erase what another tab has done.
fn forget_history() {
  @history.clear()
  @typing_in = none
}
