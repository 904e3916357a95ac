test "the noble gases have their atomic numbers" {
  gases: List<Str> = ["He", "Ne", "Ar", "Kr", "Xe", "Rn", "Og"]
  expect gases.filter_map(with_symbol).map(gas => Int(gas) + 1) == [2, 10, 18, 36, 54, 86, 118]
}

test "every element is found by its symbol and its name, in any case" {
  for element in Element.all {
    expect with_symbol(element.symbol.upper_ascii()) == element
    expect with_name(element.name.upper_ascii()) == element
  }
}

expect with_name("Aluminum") == :aluminium
expect with_name("Cesium") == :caesium
expect with_name("SULPHUR") == :sulfur
expect with_name("PHOSPHOROUS") == :phosphorus
expect with_symbol("Xx") is none

expect parse_list("o,H") == [:oxygen, :hydrogen]
expect parse_list("H, B-N,C") == [:hydrogen, :boron, :carbon, :nitrogen]
expect parse_list(each("", "H,", "N-B", "B-", "B-C-N", "Q")) is none
