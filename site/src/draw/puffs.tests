test "the bank splashes where it falls, and only houses that are home have a fire" {
  var played = World(1)
  expect chimney_smoke(played) == []
  while not played.history.recent.any(event => event.kind == :collapse) { played.advance(0.4) }
  expect low(played).any(puff => puff.color == spray)
  expect low(played).all(puff => puff.color != spray or puff.at.x < 90)
  played.advance(40.0)
  home = played.town.houses.count(one => one.is_home())
  expect home > 0 and chimney_smoke(played).size == 4 * home
}
