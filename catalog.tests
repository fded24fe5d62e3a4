test "an item keeps its id, and the id leads back to it" {
  var catalog = Catalog<Text>.new()
  tea = catalog.register("tea")
  milk = catalog.register("milk")
  expect tea != milk and catalog.register("tea") == tea
  expect catalog.id_of("milk") == milk and catalog.item_of(milk) == "milk"
  expect catalog.id_of("jam") is none
}

test "a forgotten item's id goes to just one new item, even if it's forgotten twice" {
  var catalog = Catalog<Text>.new()
  tea = catalog.register("tea")
  catalog.forget(tea)
  catalog.forget(tea)
  expect catalog.id_of("tea") is none and catalog.item_of(tea) is none
  expect catalog.register("jam") == tea
  expect catalog.register("milk") != tea
}
