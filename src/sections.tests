import ./fixtures { analysis_of }

test "there's a section for everything, each product, each shift and each pair that occurs" {
  sections = sections_of(analysis_of("dddeee dd", " b", "ppppq  pp", ["####.#.#."]))
  expect sections.map(
    section => (section.scope, section.summary.scheduled, section.summary.tallies[0].sole)
  )
    == [
      (:everything, 7, 5),
      (:product("p"), 5, 4),
      (:product("q"), 1, 0),
      (:product(none), 1, 1),
      (:shift("d"), 4, 3),
      (:shift("e"), 3, 2),
      (:product_in_shift(Slot { shift: "d", product: "p" }), 4, 3),
      (:product_in_shift(Slot { shift: "e", product: "p" }), 1, 1),
      (:product_in_shift(Slot { shift: "e", product: "q" }), 1, 0),
      (:product_in_shift(Slot { shift: "e", product: none }), 1, 1),
    ]
}

test "a section's parts are those for one product and one shift that lie in it" {
  sections = sections_of(analysis_of("dddeee dd", " b", "ppppq  pp", ["####.#.#."]))
  expect parts_of(sections) == [[6, 7, 8, 9], [6, 7], [8], [9], [6], [7, 8, 9], [6], [7], [8], [9]]
}
