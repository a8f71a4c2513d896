// The best few charts, side by side, to choose from.
import ./desk
import ./drawing { Drawing }
import ./lengths
import ./phrases
import ./picture { Picture }
import ./story
import ./trial { Trial }

const places: List<Text> = ["Best", "Second", "Third"]

pub view Shortlist() {
  <div class="shortlist" role="group" aria-label="The best charts">
    for i, place in places key i {
      if desk.ranked.get(i) is some(tried) { <Candidate tried={tried} place={place}/> }
    }
  </div>
}

view Candidate(tried: Trial, place: Str) {
  live drawn = Drawing(tried, tried.layouts[0], desk.draft.ink)

  <button
    class="plain candidate"
    aria-pressed={desk.chosen?.id() == tried.id()}
    on.click={desk.apply(:pick(tried.id()))}
  >
    <Picture drawn={@drawn} depth={tried.brief.space.depth} aria-hidden="true"/>
    <span class="facts">
      <span class="kicker">{place}</span>
      <strong>{phrases.title(tried)}</strong>
      <span class="score">"Worst change {phrases.percent(tried.worst_change)}"</span>
      <span class="muted">
        "{story.count(tried.scale, tried.tally.total_halves())}, {lengths.write(tried.layouts[0].size)}"
      </span>
      <FlawBadges tried={tried}/>
    </span>
  </button>
}

pub view FlawBadges(tried: Trial) {
  <span class="badges">
    for phrase in phrases.flaw_summary(tried) { <span class="badge warning">{phrase}</span> }
  </span>
}
