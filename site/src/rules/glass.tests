fn row(light: Light) -> Text { Color.all.map(ink => tint(light, ink).name).join(" ") }

test "the table gives a color for every ink in every light" {
  expect row(:through(:ruby)) == "red red gold blue"
  expect row(:through(:amber)) == "red gold gold green"
  expect row(:through(:emerald)) == "gold green green blue"
  expect row(:through(:sapphire)) == "red green blue blue"
  expect row(:shade) == "red gold green blue"
}

test "each pane shows two inks in its own color" (pane: Pane) {
  expect Color.all.count(ink => tint(:through(pane), ink) == pane.color) == 2
}
