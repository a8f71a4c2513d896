// The page's state: the draft, and the charts that follow from it.
import ./edits { Edit }
import ./examples { Example }
import ./search

pub var draft = Example.homes.draft()

pub live left_out = @draft.readings().left_out
pub live trials = if @draft.brief() is some(brief) { search.try_all(brief) } else { [] }
pub live ranked = search.rank(@trials)

// While the designer's pick doesn't fit, the best chart stands in for it.
pub live chosen = @ranked.first_where(tried => tried.id == @draft.picked_id) else @ranked.first()

pub fn apply(change: Edit) { edits.apply(edit @draft, change) }
