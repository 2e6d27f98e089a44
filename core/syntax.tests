test "members are separated by commas or lines, and comments are skipped" {
  declarations = parse(`
    enum Color { red, green, }  // The comma at the end is allowed.
    record Cell {
      charge: i8 = -3
      linked: optional link [link Cell; 2]
    }
    `)

  expect declarations.map(declaration => declaration.name.text) == ["Color", "Cell"]
  expect declarations[0].body is :enum([red, green]) and red.text == "red" and green.text == "green"
  :record([charge, linked]) = declarations[1].body else panic("Cell has two fields")
  expect charge.default?.text == "-3" and linked.default is none
  expect linked.type is :optional_link(:array(:required_link(:named(cell)), 2))
    and cell.text == "Cell"
}

fn problem(text: Str) -> Text {
  _ = parse(text) catch e { return "{e.column}: {e.message}" }
  "none"
}

test problem {
  ""                            => "none"
  `struct A { x: u8 }`          => "1: expected `record` or `enum`"
  `record A { }`                => "12: expected a name"
  `enum A { 1st }`              => "10: expected a name"
  `record A { x: u8`            => "17: expected a name"
  `record A { x: [u8; 0] }`     => "20: expected a length from 1 to 2^48"
  `record A { x: optional u8 }` => "24: expected `link`"
  `record A { x: u8 = }`        => "20: expected a default value"
}

test "deep nesting is refused before it can overflow the stack" {
  expect problem("record A \{ x: " + "[".repeat(100_000)).ends_with("nested more than 64 deep")
}
