// Makes requests for the search's tests, and judges the answers.
import ../draft { Draft }
import ../samples { Cells, columns_of, pattern_of, plain_distance }

// Owns what a request borrows. The lists have an item for each shaft.
pub data Shafts { drawn: Pattern, models: List<Size>, ends_on: List<Size>, columns: Cells }

// A shaft for each different column among these ends.
pub fn Shafts.of(ends: Cells) -> Shafts {
  drawn = pattern_of(columns_of(ends))
  draft = Draft.of(drawn)
  var ends_on = List.filled(draft.shaft_count(), Size(0))
  for shaft in draft.threading { ends_on[shaft] += 1 }
  Shafts { drawn, models: draft.models, ends_on, columns: draft.models.map(model => ends[model]) }
}

// The columns have to differ.
pub fn Shafts.holding(columns: Cells, ends_on: [Size]) -> Shafts {
  Shafts { ..Shafts.of(columns), ends_on }
}

pub fn Shafts.request(
  self,
  keep: Size,
  pinned: [Size] = [],
  effort: Int = policy.default_effort,
) -> Request {
  Request { drawn: @drawn, models: @models, ends_on: @ends_on, keep, pinned, effort }
}

// The crossings that change if every shaft goes to the most similar of these.
pub fn Shafts.damage(self, kept: [Size]) -> Int {
  var damage = 0
  for shaft, column in @columns {
    nearest = kept.map(home => plain_distance(column, @columns[home])).min()
    damage += @ends_on[shaft] * (nearest else panic("none is kept"))
  }

  damage
}
