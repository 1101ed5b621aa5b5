fn on(name: Str, categories: [Int]) -> Watch<Int> { Watch { name, categories } }

test "a list is kept as it was given, though its watches overlap or repeat a category" {
  list = [on("missing", [404]), on("errors", [500, 404, 500]), on("Missing", [404]), on("", [1])]
  expect Watches.of(list).list == list
  expect Watches<Int>.of([]).list.is_empty() and Watches<Int>.empty().list.is_empty()
}

test "a watch with no categories is refused" {
  expect Watches.of([on("missing", [404]), on("idle", [])]) fails :no_categories("idle")
}

test "two watches with the same name are refused" {
  expect Watches.of([
    on("missing", [404]),
    on("errors", [500]),
    on("missing", [410]),
  ]) fails :duplicate_name("missing")
}

test "the first watch that's at fault is the one that's named" {
  expect Watches.of([on("a", [1]), on("a", [2]), on("b", [])]) fails :duplicate_name("a")
  expect Watches.of([on("a", [1]), on("b", []), on("a", [2])]) fails :no_categories("b")
}

test "each error's text has the watch's name" {
  expect "{WatchError.no_categories("idle")}" == `the watch "idle" has no categories`
  expect "{WatchError.duplicate_name("missing")}" == `more than one watch is named "missing"`
  expect "{WatchError.cannot_fall("gateways")}"
    == `the watch "gateways" is for a fall, but the reference has none of its categories`
}

test "a watch has the defaults and the range that README.md gives" {
  expect on("missing", [404]) == Watch {
    name: "missing",
    categories: [404],
    direction: :either,
    min_shift: 0.0,
    min_factor: 1,
  }

  expect Factor.of(each(0, 1001)) is none and Factor.of(each(1, 1000)) is not none
}
