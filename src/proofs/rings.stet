// Why marking where runs start, and measuring from only the lonely marks, finds every long run.
part of rings

spec fn long_runs_before(ring: [Bool], limit: Int, end: Int) -> [Run] {
  if end <= 0 { return [] }
  long_runs_before(ring, limit, end - 1)
    + if starts_long_run(ring, limit, end - 1) { [run_at(ring, end - 1)] } else { [] }
}

spec fn starts_long_run(ring: [Bool], limit: Int, start: Int) -> Bool {
  0 <= start < ring.size
    and changes_at(ring, start)
    and next_change(ring, start + 1) - start > limit
}

spec fn run_at(ring: [Bool], start: Int) -> Run {
  length = next_change(ring, start + 1) - start

  // No real ring is this long. The test only shows that the numbers fit a Run.
  if not (0 <= start <= 1 << 56 and 0 <= length <= 1 << 57) {
    return Run { start: 0, reach: :endless }
  }

  Run {
    start,
    reach: if start + length > ring.size { :across_edge(length) } else { :inside(length) },
  }
}

// Places go twice round the ring.
spec fn changes_at(ring: [Bool], place: Int) -> Bool {
  at = if place < ring.size { place } else { place - ring.size }
  0 <= at < ring.size and ring[at] != ring[if at == 0 { ring.size - 1 } else { at - 1 }]
}

spec fn next_change(ring: [Bool], from: Int) -> Int {
  decreases 2 * ring.size - from
  claim from <= result <= max(from, 2 * ring.size)
  claim result >= 2 * ring.size or changes_at(ring, result)
  claim every place in from..result { not changes_at(ring, place) }

  if from >= 2 * ring.size or changes_at(ring, from) { from } else { next_change(ring, from + 1) }
}

spec fn is_clear(starts: [u64], from: Int, to: Int) -> Bool {
  every x in from..to { not row_cell(starts, x) }
}

// Marking

spec fn changes_in_word(cells: [u64], period: Int, at: Int) -> u64 {
  require 0 <= at < cells.size

  cells[at]
    ^ ((cells[at] <<% 1)
      | if at == 0 { u64(Int(row_cell(cells, period - 1))) } else { cells[at - 1] >> 63 })
}

proof fn changed_bit(word: u64, carry: u64, before: u64, k: Int) {
  require 0 <= k < 64, carry <= 1
  claim has_bit(word ^ ((word <<% 1) | carry), k)
    == (has_bit(word, k) != if k == 0 { carry == 1 } else { has_bit(word, k - 1) }) by bits
  claim (before >> 63 == 1) == has_bit(before, 63) by bits
}

proof fn marked_cell(cells: [u64], period: Dimension, starts: [u64], x: Int) {
  size = words_for(period)

  require size <= cells.size, size <= starts.size, 0 <= x < 64 * size
  require starts[x / 64]
    == if x / 64 == size - 1 and period % 64 != 0 {
      changes_in_word(cells, period, x / 64) & ((u64(1) << (period % 64)) - 1)
    } else {
      changes_in_word(cells, period, x / 64)
    }

  claim row_cell(starts, x) == (x < period and changes_at(ring_of(cells, period), x))

  if x < 64 {
    changed_bit(cells[0], u64(Int(row_cell(cells, period - 1))), 0, x)
  } else {
    changed_bit(cells[x / 64], cells[x / 64 - 1] >> 63, cells[x / 64 - 1], x % 64)
  }

  prove has_bit(changes_in_word(cells, period, x / 64), x % 64)
    == (row_cell(cells, x) != row_cell(cells, if x == 0 { period - 1 } else { x - 1 }))
  if period % 64 != 0 {
    grid.low_bit(changes_in_word(cells, period, x / 64), period % 64, x % 64)
  }
}

// Whether `starts` has the changes of one time round the ring, and the first of the next time.
spec fn is_marked(starts: [u64], ring: [Bool]) -> Bool {
  opaque
  next_change(ring, 0) < ring.size <= 1 << 56
    and 2 * ring.size <= 64 * starts.size
    and every x in 0..64 * starts.size {
      row_cell(starts, x)
        == (x == ring.size + next_change(ring, 0) or (x < ring.size and changes_at(ring, x)))
    }
}

proof fn never_changes(ring: [Bool], limit: Int, starts: [u64], size: Int) {
  require 1 <= ring.size <= 64 * size, size <= starts.size, is_clear(starts[..size], 0, 64 * size)
  require every x in 0..ring.size { row_cell(starts, x) == changes_at(ring, x) }
  claim long_runs(ring, limit) == [Run { start: 0, reach: :endless }]
}

proof fn end_is_marked(ring: [Bool], before: [u64], after: [u64], size: Int, overhang: Int) {
  end = ring.size + overhang

  require 1 <= ring.size <= min(64 * size, 1 << 56), 2 * size <= before.size, 0 <= overhang
  require every x in 0..64 * size {
    row_cell(before, x) == (x < ring.size and changes_at(ring, x))
  }

  require every at in size..before.size { before[at] == 0 }
  require row_cell(before[..size], overhang), is_clear(before[..size], 0, overhang)
  require after == before.with_item_at(end / 64, before[end / 64] | (u64(1) << (end % 64)))

  claim is_marked(after, ring) and overhang < ring.size and changes_at(ring, overhang)
}

// Measuring

proof fn clear_in_word(starts: [u64], from: Int, word: Int, bits: u64, count: Int) {
  require 0 <= word < starts.size, 0 <= count <= 64, is_clear(starts, from, 64 * word)
  require every k in 0..64 {
    has_bit(bits, k) == (64 * word + k >= from and has_bit(starts[word], k))
  }

  require every k in 0..count { not has_bit(bits, k) }
  claim is_clear(starts, from, 64 * word + count)
  claim if has_bit(bits, count) {
    from <= 64 * word + count and row_cell(starts, 64 * word + count)
  }
}

proof fn next_change_is_marked(starts: [u64], ring: [Bool], start: Int) {
  require is_marked(starts, ring), 0 <= start < ring.size
  claim row_cell(starts, start) == changes_at(ring, start) and ring.size <= 1 << 56
  claim row_cell(starts, next_change(ring, start + 1))
    and is_clear(starts, start + 1, next_change(ring, start + 1))

  (overhang, next) = (next_change(ring, 0), next_change(ring, start + 1))
  prove changes_at(ring, ring.size + overhang)
  if next >= ring.size { prove changes_at(ring, next - ring.size) }
}

proof fn next_mark_is_next_change(starts: [u64], ring: [Bool], start: Int, next: Int) {
  require is_marked(starts, ring), 0 <= start < ring.size, row_cell(starts, start)
  require start < next, row_cell(starts, next), is_clear(starts, start + 1, next)
  claim changes_at(ring, start) and next == next_change(ring, start + 1)

  next_change_is_marked(starts, ring, start)
}

// Passing over the short runs

// Whether each set bit of a pair of words, which starts at `word`, has a start within `distance`.
spec fn are_followed(low: u64, high: u64, word: Int, starts: [u64], distance: Int) -> Bool {
  opaque
  every k in 0..128 {
    if pair_has_bit(low, high, k) {
      not is_clear(starts, 64 * word + k + 1, 64 * word + k + 1 + distance)
    }
  }
}

spec fn pair_has_bit(low: u64, high: u64, k: Int) -> Bool {
  has_bit(low, k) or has_bit(high, k - 64)
}

proof fn followed_at_once(starts: [u64], word: Int) {
  require 0 <= word < starts.size - 1
  claim are_followed(
    (starts[word] >> 1) | (starts[word + 1] <<% 63),
    starts[word + 1] >> 1,
    word,
    starts,
    1,
  )
}

proof fn followed_further(low: u64, high: u64, word: Int, starts: [u64], covered: Int, step: Int) {
  require are_followed(low, high, word, starts, covered), 1 <= step < 64
  claim are_followed(
    low | ((low >> step) | (high <<% (64 - step))),
    high | (high >> step),
    word,
    starts,
    covered + step,
  )
}

// Whether `bits` has only starts of this word, and all those with no other within `distance`.
spec fn has_lonely_starts(bits: u64, word: Int, starts: [u64], distance: Int) -> Bool {
  opaque
  every x in 64 * word..64 * word + 64 {
    if has_bit(bits, x - 64 * word) {
      row_cell(starts, x)
    } else {
      not (row_cell(starts, x) and is_clear(starts, x + 1, x + 1 + distance))
    }
  }
}

proof fn the_rest_are_lonely(low: u64, high: u64, word: Int, starts: [u64], distance: Int) {
  require 0 <= word < starts.size, are_followed(low, high, word, starts, distance)
  claim has_lonely_starts(starts[word] & ~low, word, starts, distance)
}

// Whether `bits` has only starts of this word, and all those of long runs.
spec fn has_long_starts(bits: u64, word: Int, starts: [u64], ring: [Bool], limit: Int) -> Bool {
  opaque
  every x in 64 * word..64 * word + 64 {
    if has_bit(bits, x - 64 * word) {
      row_cell(starts, x)
    } else {
      not starts_long_run(ring, limit, x)
    }
  }
}

proof fn long_starts_are_lonely(bits: u64, word: Int, starts: [u64], ring: [Bool], limit: Int) {
  require is_marked(starts, ring), has_lonely_starts(bits, word, starts, min(limit, 63))
  claim has_long_starts(bits, word, starts, ring, limit)
}

proof fn skip_cells(ring: [Bool], limit: Int, from: Int, to: Int) {
  require 0 <= from <= to, every x in from..to { not starts_long_run(ring, limit, x) }
  decreases to - from
  claim long_runs_before(ring, limit, to) == long_runs_before(ring, limit, from)

  if from < to { skip_cells(ring, limit, from, to - 1) }
}

proof fn skip_bits(
  bits: u64,
  word: Int,
  from: Int,
  to: Int,
  starts: [u64],
  ring: [Bool],
  limit: Int,
) {
  require has_long_starts(bits, word, starts, ring, limit), 0 <= word, 0 <= from <= to <= 64
  require every k in from..to { not has_bit(bits, k) }
  claim long_runs_before(ring, limit, 64 * word + to)
    == long_runs_before(ring, limit, 64 * word + from)
  claim if has_bit(bits, to) { row_cell(starts, 64 * word + to) }
}

proof fn skip_words(
  words: [u64],
  first: Int,
  from: Int,
  to: Int,
  starts: [u64],
  ring: [Bool],
  limit: Int,
) {
  require 0 <= first, 0 <= from <= to <= words.size
  require every lane in from..to {
    words[lane] == 0 and has_long_starts(words[lane], first + lane, starts, ring, limit)
  }

  decreases to - from
  claim long_runs_before(ring, limit, 64 * (first + to))
    == long_runs_before(ring, limit, 64 * (first + from))

  if from < to {
    skip_words(words, first, from, to - 1, starts, ring, limit)
    skip_bits(words[to - 1], first + to - 1, 0, 64, starts, ring, limit)
  }
}

// What the list of long runs means

proof fn listed_in_order(ring: [Bool], limit: Int, end: Int) {
  found = long_runs_before(ring, limit, end)

  require 0 <= end <= ring.size <= 1 << 56
  decreases end

  claim every run in found { run.start < end }
  claim every i in 1..found.size { found[i - 1].start < found[i].start }

  if end > 0 { listed_in_order(ring, limit, end - 1) }
}

proof fn listed_at_start(ring: [Bool], limit: Int, end: Int, run: Run) {
  require 0 <= end <= ring.size <= 1 << 56
  decreases end
  claim long_runs_before(ring, limit, end).has(run)
    == (run.start < end
      and starts_long_run(ring, limit, run.start)
      and run == run_at(ring, run.start))

  if end > 0 { listed_at_start(ring, limit, end - 1, run) }
}

proof fn change_is_a_new_side(ring: [Bool], place: Int) {
  require 0 <= place < 2 * ring.size
  claim changes_at(ring, place) == (cell_at(ring, place) != cell_at(ring, place - 1))
}

proof fn run_is_true(ring: [Bool], start: Int) {
  next = next_change(ring, start + 1)

  require 0 <= start < ring.size

  claim changes_at(ring, start) == (cell_at(ring, start - 1) != ring[start])
  claim every place in start..next { cell_at(ring, place) == ring[start] }

  claim if changes_at(ring, start) {
    next <= start + ring.size and cell_at(ring, next) != ring[start]
  } by {
    prove changes_at(ring, start + ring.size)
    change_is_a_new_side(ring, next)
  }
}

proof fn listed_if_long(ring: [Bool], limit: Limit, run: Run) {
  require 1 <= ring.size <= 1 << 56
  claim long_runs(ring, limit).has(run) == is_long_run(ring, limit, run)

  listed_at_start(ring, limit, ring.size, run)
  if run.start < ring.size { run_is_true(ring, run.start) }
}
