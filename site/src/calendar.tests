fn place(afternoon: Size) -> (Size, Size, Size, Int) {
  (term_index(afternoon), day_in_term(afternoon), first_in_term(afternoon), last_in_term(afternoon))
}

test place {
  0     => (0, 0, 0, 7)
  7     => (0, 7, 0, 7)
  8     => (1, 0, 8, 15)
  3_996 => (499, 4, 3_992, 3_999)
}
