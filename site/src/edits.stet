// The changes that the designer can make to her draft.
import extra/sortable/moves { Move }
import ./amounts
import ./draft { Draft, Entry }
import ./grid { Shape }
import ./inks { Ink }
import ./lengths { Length }
import ./symbols { Symbol }
import ./trial { Kind }

// Each figure of a hundred-square chart needs an ink that a reader can tell from the others.
pub const max_entries = 12

pub type Field =
  | label(id: Int)
  | value(id: Int)
  | out_of
  | rest_name
  | headline
  | noun
  | source
  | width
  | depth
  | smallest

pub type Edit =
  | typed(Field, Text)
  | add_entry
  | remove_entry(id: Int)
  | move_entry(Move<Int>)
  | sort_entries
  | pasted(List<Entry>)
  | new_list(List<Entry>)
  | out_of_100_percent
  | allow_halves(Bool)
  | give_one_each(Bool)
  | kind(Kind)
  | symbol(Symbol)
  | ink(Ink)
  | pick(trial_id: Int)
  | make_room(trial_id: Int, depth: Length)
  | shape(Shape)
  | start_from(Draft)

pub fn apply(edit draft: Draft, change: Edit) {
  match change {
    :typed(field, text) => if edit text_of(edit draft, field) is some(typed) { typed = text }
    :add_entry => if has_room(draft) { add_entry(edit draft.entries) }
    :remove_entry(id) => draft.entries.retain(entry => entry.id != id)
    :move_entry(move) => move.apply(edit draft.entries, entry => entry.id)
    :sort_entries => draft.entries.sort_by(entry => largest_first(entry))
    :pasted(entries) => draft.entries = entries
    :new_list(entries) => {
      draft.entries = entries
      draft.pick(none)
    }
    :out_of_100_percent => draft.out_of = "100%"
    :allow_halves(is_allowed) => draft.allows_halves = is_allowed
    :give_one_each(is_on) => draft.gives_one_each = is_on
    :kind(kind) => if kind != draft.kind {
      draft.kind = kind
      draft.pick(none)
    }
    :symbol(symbol) => draft.symbol = symbol
    :ink(ink) => draft.ink = ink
    :pick(id) => draft.pick(id)
    :make_room(id, depth) => {
      draft.depth = lengths.write(depth)
      draft.pick(id)
    }
    :shape(shape) => draft.picked_shape = shape
    :start_from(other) => draft = other
  }
}

// It's none if the field's entry has been removed.
pub fn text_of(draft: Draft, field: Field) -> edit Text? {
  match field {
    :label(id) => draft.entries[try position_of(draft, id)].label
    :value(id) => draft.entries[try position_of(draft, id)].value
    :out_of => draft.out_of
    :rest_name => draft.rest_name
    :headline => draft.headline
    :noun => draft.noun
    :source => draft.source
    :width => draft.width
    :depth => draft.depth
    :smallest => draft.smallest
  }
}

// A value that can't be read goes last.
fn largest_first(entry: Entry) -> Int {
  reading = amounts.parse(entry.value) catch _ { return Int.max_value() }
  -reading.amount
}

pub fn position_of(draft: Draft, id: Int) -> Size? {
  draft.entries.find_where(entry => entry.id == id)
}

pub fn has_room(draft: Draft) -> Bool { draft.entries.size < max_entries }

pub fn add_entry(edit entries: List<Entry>) {
  last_id = entries.map(entry => entry.id).max() else 0
  entries.push(Entry { id: last_id + 1 })
}
