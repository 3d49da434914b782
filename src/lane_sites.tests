test "a table's sites are in the order that settles ties, with each in one list" {
  table = SiteTable.new(each(Place(0), 1, 4, 15), 3)
  expect table.sites.is_sorted() and Set.of(table.sites).size == table.sites.size
  expect table.tabled.all(row => table.sites[row].size() <= 3)
  expect table.hashed.all(row => table.sites[row].size() > 3)
}
