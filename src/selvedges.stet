// A towel's selvedges are a few ends at each side that bind the weft. The ends between are its
// body.
import ./draft { Draft }

// How many ends each selvedge has.
pub data Selvedges { left: Size, right: Size }

// With these, the body is the whole pattern.
pub const empty = Selvedges { left: 0, right: 0 }

Selvedges is Shown {
  fn text(self) -> Text { "{@left},{@right}" }
}

Selvedges is FromText {
  misfit = "must be N or L,R, which are numbers of ends"

  fn read(text: Str) -> Selvedges? {
    (left, right) = text.cut(',')
    Selvedges { left: try read_ends(left), right: try read_ends(right else left) }
  }
}

fn read_ends(digits: Str) -> Size? { Size.of(try digits.parse_digits(10)) }

pub fn Selvedges.leave_a_body(self, width: Size) -> Bool { @left + @right < width }

// Whether this is a selvedge end, in a pattern of this width.
pub spec fn Selvedges.hold(self, end: Int, width: Int) -> Bool {
  end < @left or end >= width - @right
}

// Returns the shafts that hold a selvedge end.
pub fn Selvedges.shafts(self, draft: Draft) -> List<Size> {
  threading = draft.threading
  Set.of(threading[..@left].list() + threading[threading.size - @right..]).keys()
}
