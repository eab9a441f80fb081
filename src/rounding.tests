fn plain(held: [Text] = []) -> Rounding {
  Rounding { options: Options { total: 10 }, held: Set.of(held) }
}

fn keeping_thin(total: WeightTotal = 10, held: [Text] = []) -> Rounding {
  Rounding { options: Options { total, keep_thin_routes: true }, held: Set.of(held) }
}

// Scales routes to a, b, c and d, and returns a weight for each amount, even if it has no route.
fn Rounding.weights(self, amounts: [Amount], lost_before: [Loss] = []) -> List<Amount> {
  names: List<Text> = ["a", "b", "c", "d"]
  exact = List.filled_by(amounts.size, at => Route { to: names[at], weight: amounts[at] })
  losses = Map.of_pairs(List.filled_by(lost_before.size, at => (names[at], lost_before[at])))
  routes = @scale(exact, 0, losses).routes
  exact.map(each => routes.first_where(route => route.to == each.to)?.weight else 0)
}

test "a thin route that's kept is rounded up first, whatever it gained before" {
  expect plain().weights([68, 29, 3]) == [7, 3, 0]
  expect keeping_thin().weights([68, 29, 3]) == [6, 3, 1]
  expect keeping_thin().weights([68, 29, 3], [999, 0, -999]) == [7, 2, 1]
}

test "nothing is kept for an amount of 0, or for what's rejected" {
  exact = [Route { to: "a", weight: 0 }, Route { to: "b", weight: 97 }]
  expect keeping_thin().scale(exact, rejected: 3)
    == Weights { routes: [Route { to: "b", weight: 10 }], rejected: 0 }
}

test "if units are too few, the thin routes that lost the most get them" {
  expect keeping_thin().weights([90, 3, 4, 3]) == [9, 0, 1, 0]
  expect keeping_thin().weights([90, 3, 4, 3], [0, 0, -20, 0]) == [9, 1, 0, 0]
  expect keeping_thin(total: 2).weights([1, 1, 1]) == [1, 1, 0]
}

test "a held route is only rounded up when no other can be" {
  expect plain(held: ["b"]).weights([68, 29, 3]) == [7, 2, 1]
  expect plain(held: ["a", "b"]).weights([68, 29, 3]) == [6, 3, 1]
}

test "holding a thin route that's kept doesn't stop it from coming first" {
  expect keeping_thin(held: ["c"]).weights([68, 29, 3]) == [6, 3, 1]
}
