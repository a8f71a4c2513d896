// What a paste takes away, which the designer has to be told about.
import ./draft { Entry }

pub table Loss | noun: Str | fate: Str {
  figure       | "figure"  | "removed"
  name         | "name"    | "erased"
}

// A filled row is gone or wholly empty, or a name is empty in a row that still has a value.
pub spec fn Loss.happens(self, before: [Entry], after: [Entry]) -> Bool {
  any i, entry in before {
    is_kept = i < after.size and not after[i].is_blank()
    match self {
      :figure => not entry.is_blank() and not is_kept
      :name => not entry.label.is_blank() and is_kept and after[i].label.is_blank()
    }
  }
}

pub spec fn are_none(before: [Entry], after: [Entry]) -> Bool {
  not Loss.figure.happens(before, after) and not Loss.name.happens(before, after)
}

// Says what one row has lost. `after` is none if the row has gone.
pub fn in_row(before: Entry, after: Entry?) -> Loss? {
  if before.is_blank() { return none }
  now = after else return :figure
  if now.is_blank() { return :figure }
  if now.label.is_blank() and not before.label.is_blank() { :name } else { none }
}

pub fn messages(before: [Entry], after: [Entry]) -> List<Text> {
  claim result.is_empty() == are_none(before, after)

  Loss.figure.report(before, after) + Loss.name.report(before, after)
}

fn Loss.report(self, before: [Entry], after: [Entry]) -> List<Text> {
  claim result.is_empty() == not @happens(before, after)

  var count = 0
  for i, entry in before {
    if in_row(entry, after.get(i)) == self { count += 1 }
  }

  match count {
    0 => []
    1 => ["1 {@noun} was {@fate}. Undo brings it back."]
    else => ["{count} {@noun}s were {@fate}. Undo brings them back."]
  }
}
