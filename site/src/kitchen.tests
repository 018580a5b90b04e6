test "each team adds one pot, however often it's welcomed" {
  var kitchen = Kitchen()
  expect (kitchen.pots, kitchen.teams_out(), kitchen.specks_a_second()) == (1, 36, 137)
  kitchen.welcome(4)
  kitchen.welcome(35)
  kitchen.welcome(4)
  expect (kitchen.pots, kitchen.teams_out(), kitchen.specks_a_second()) == (3, 34, 151)
}
