// A towel's selvedges are a few ends at its left and right that bind the weft. The ends between are
// its body.
import ./draft { Draft }
import ./pattern { Pattern }

// How many ends each selvedge has.
pub data Selvedges { left: Size, right: Size }

// With these, the body is the whole pattern.
pub const no_selvedges = Selvedges { left: 0, right: 0 }

pub Selvedges is Shown {
  fn text(self) -> Text { "{@left},{@right}" }
}

pub Selvedges is FromText {
  misfit = "must be N or L,R, which are numbers of ends"

  fn read(text: Str) -> Selvedges? {
    (left, right) = text.cut(',')
    Selvedges { left: try read_ends(left), right: try read_ends(right else left) }
  }
}

fn read_ends(digits: Str) -> Size? { Size.of(try digits.parse_digits(10)) }

pub fn Selvedges.leave_a_body(self, width: Size) -> Bool { @left + @right < width }

// Whether this is a selvedge end, in a pattern of this width.
pub spec fn Selvedges.hold(self, end: Int, width: Int) -> Bool {
  end < @left or end >= width - @right
}

// Whether the selvedge ends have just this many different columns, which each need a shaft.
pub spec fn Selvedges.need(self, drawn: Pattern, shafts: Int) -> Bool {
  any models: List<Size> { models.size == shafts and @have_columns_of(drawn, models) }
}

// Whether these ends all differ, and have just the columns that the selvedge ends have.
spec fn Selvedges.have_columns_of(self, drawn: Pattern, models: [Size]) -> Bool {
  (every a, model in models {
    every b in 0..a { not drawn.are_alike(model, models[b]) }
  })
    and (every model in models {
      any end in 0..drawn.width { @hold(end, drawn.width) and drawn.are_alike(end, model) }
    })
    and every end in 0..drawn.width {
      if @hold(end, drawn.width) {
        any model in models { drawn.are_alike(end, model) }
      }
    }
}

// Whether these are the shafts that hold a selvedge end, once each.
pub spec fn Selvedges.are_on(self, draft: Draft, shafts: [Size]) -> Bool {
  (every a, shaft in shafts {
    every b in 0..a { shafts[b] != shaft }
  })
    and (every shaft in shafts {
      any end, on in draft.threading { on == shaft and @hold(end, draft.threading.size) }
    })
    and every end, shaft in draft.threading {
      if @hold(end, draft.threading.size) { shafts.has(shaft) }
    }
}

pub fn Selvedges.shafts(self, draft: Draft) -> List<Size> {
  claim @are_on(draft, result)

  threading = draft.threading
  Set.of(threading[..@left].list() + threading[threading.size - @right..]).keys()
}

// An exact draft has a shaft for each different column.
pub proof fn need_their_shafts(
  selvedges: Selvedges,
  drawn: Pattern,
  draft: Draft,
  shafts: List<Size>,
) {
  require draft.weaves(drawn), draft.wastes_no_shaft(drawn), selvedges.are_on(draft, shafts)
  claim selvedges.need(drawn, shafts.size)

  prove every shaft in shafts { shaft < draft.models.size }

  models = shafts.map(shaft => draft.models.get(shaft) else 0)
  prove selvedges.have_columns_of(drawn, models)
}
