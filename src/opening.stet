// A fired kiln whose door is coming down. The screen learns about results only through `revealed`.
import ./firing { Outcome, outcomes }
import ./layout { Layout, levels }

pub type Opening { results: List<Outcome>, pub readonly rows_down: Size = 0 }
  claim @rows_down <= levels

pub fn Opening.new(layout: Layout) -> Opening { Opening { results: outcomes(layout) } }

pub fn Opening.is_done(self) -> Bool { @rows_down == levels }

// The bricks come off from the top.
pub fn Opening.take_down_row(edit self) {
  claim @rows_down == min(old @rows_down + 1, levels) and @results == old @results

  if not @is_done() { @rows_down += 1 }
}

// The pots that are in full view.
pub fn Opening.revealed(self) -> List<Outcome> {
  claim every outcome in result { outcome.place.level + @rows_down >= levels }
  claim every outcome in @results {
    outcome.place.level + @rows_down < levels or result.has(outcome)
  }

  @results.filter(outcome => outcome.place.level >= levels - @rows_down)
}
