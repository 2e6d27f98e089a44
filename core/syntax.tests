test "members are separated by commas or lines, and comments are skipped" {
  declarations = parse(`
    enum Color { red, green, }  // The comma at the end is allowed.
    record Cell {
      charge: i8 = -3
      linked: optional link [link Cell; 2]
    }
    `)

  expect declarations.map(declaration => declaration.name.text) == ["Color", "Cell"]
  expect declarations[0].body is :enum([red, green]) and red.text == "red" and green.text == "green"
  :record([charge, linked]) = declarations[1].body else panic("Cell has two fields")
  expect charge.default?.text == "-3" and linked.default is none
  expect linked.type is :optional_link(:array(:required_link(:named(cell)), 2))
    and cell.text == "Cell"
}
