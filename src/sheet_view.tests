test "a weekend narrows the titles, but never the one that marks a project named Total" {
  (name, days, expected) = each(
    ("Acme", 5, Layout { title: 23, padding: 1, first_day: 6 }),
    ("Acme", 6, Layout { title: 11, padding: 1, first_day: 6 }),
    ("Acme", 7, Layout { title: 11, padding: 1, first_day: 6 }),
    ("Total", 5, Layout { title: 23, padding: 1, first_day: 6 }),
    ("Total", 6, Layout { title: 15, padding: 1, first_day: 6 }),
    ("Total", 7, Layout { title: 15, padding: 0, first_day: 5 }),
  )
  expect layout_for([Row { project: name, by_day: [0; 7], worked: 0, billed: 0 }], days) == expected
}
