import ./samples { saved_entry }

fn some_entries(size: Size) -> List<Entry> {
  List.filled(size, saved_entry(:moved_last, :dark_horse))
}

// Each term's index, and the numbers of its afternoons.
fn outline(size: Size, racing: Size?) -> List<(Size, List<Size>)> {
  terms_of(played(some_entries(size), racing))
    .map(term => (term.index, term.afternoons.map(one => one.number)))
}

expect outline(0, none).is_empty()
expect outline(8, none) == [(0, [0, 1, 2, 3, 4, 5, 6, 7])]
expect outline(10, none) == [(1, [8, 9]), (0, [0, 1, 2, 3, 4, 5, 6, 7])]

test "a term whose only pick is still racing isn't listed" {
  expect outline(1, 0).is_empty()
  expect outline(9, 8) == outline(8, none)
}

test "a race that another tab has played past leaves a gap in its own term" {
  expect outline(10, 6) == [(1, [8, 9]), (0, [0, 1, 2, 3, 4, 5, 7])]
}

fn opens_on(size: Size, racing: Size?) -> Scope {
  opening_scope(terms_of(played(some_entries(size), racing)))
}

test opens_on {
  0, none  => :term(0)
  7, none  => :term(0)
  15, none => :term(0)
  16, none => :term(1)
  16, 15   => :term(0)
  23, none => :term(1)
  24, 3    => :term(2)
  25, 17   => :term(1)
}
