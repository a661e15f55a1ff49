test "the rivers count through the bridge commissions, then the piers', then the houses'" {
  var in_order = List<List<Text>>()
  for house in ["Old town", "Back lanes", "Cosmopolitans"] {
    for pier in ["Anglers' club", "Fish market", "Still water"] {
      for bridge in ["Matching pair", "Ring road", "Edge of town"] {
        in_order.push([bridge, pier, house])
      }
    }
  }

  for number in 1..=999 {
    is_cramped = number is 38 | 282 | 497 | 515 | 542 | 576 | 851
    expect of_river(number).map(it => Text(it.title))
      == in_order[if is_cramped { 19 } else { number % 27 }]
  }
}
