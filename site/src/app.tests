// What the picture shows as a move goes on.
import test_tabs { css, wait }
import ./draw/fireworks
import ./draw/puffs
import ./draw/sheep
import ./motion
import ./places { church, church_site, midstream }
import ./river
import ./rules/spot { Spot }
import ./viewer { color_near, has_roof_for, is_gray, is_green, is_sandy, open_valley, redraw }
import ./world { World }

with test_tabs

const origin = Spot { x: 0, y: 0 }

test "the first screen shows the valley" {
  set_time_limit(5m)
  tab = open_valley()
  redraw(tab)
  expect is_green(color_near(tab, Spot { x: 94, y: 24 }))
  expect is_sandy(color_near(tab, Spot { x: 90, y: 24 }))
  expect is_gray(color_near(tab, Spot { x: 35, y: 24 }))

  expect viewer.is_water(color_near(tab, midstream))

  var twin = World(1)
  twin.advance(0.5)
  town = twin.town
  for width in 5..=9 {
    one = town.houses.first_where(one => one.width == width and not one.has_moved)
      else panic("no such house")
    expect has_roof_for(color_near(tab, one.rest(), east: 0.7, south: -1.2), width)
  }

  brink = town.houses.first_where(one => river.is_on_brink(town.land, one.rest())) else panic("dry")
  expect is_sandy(color_near(tab, brink.rest(), east: -5.8))
  ewe = sheep.flock(twin).first_where(one => one.pasture.y > 40) else panic("no sheep")
  grazing = ewe.at(F32(twin.seconds))
  expect viewer.is_white(color_near(tab, origin, east: F64(grazing.x), south: F64(grazing.y)))

  // The church's shadow falls to the east.
  expect color_near(tab, church_site, east: 6.5).g < color_near(tab, church_site, east: -6.5).g - 20

  // A tree by the avenue is darker than the grass beside it.
  tree = color_near(tab, Spot { x: 91, y: 23 }, east: 0.5)
  expect max(tree.r, tree.b) + 15 < tree.g < color_near(tab, Spot { x: 94, y: 23 }).g - 20

  // Its shadow falls to the southeast.
  sunny = color_near(tab, Spot { x: 91, y: 23 }, east: -3.5, south: 2.6)
  expect color_near(tab, Spot { x: 91, y: 23 }, east: 1.4, south: 2.6).g < sunny.g - 20
}

test "houses roll across the fields behind tractors, and leave their foundations" {
  set_time_limit(5m)
  tab = open_valley()
  wait(40s)
  redraw(tab)

  // This is a second world, which has been running for as long as the page's.
  var twin = World(1)
  twin.advance(40.5)
  home = twin.town.houses.count(one => one.is_home())
  rolling = twin.town.houses.count(one => one.place is :trailer(_))
  by_river = twin.town.houses.count(one => twin.town.land.at(one.rest()) == :old_lot)
  parked = twin.town.houses.size - home - rolling - by_river
  expect tab.texts(css(".progress li"))[1..]
    == ["{by_river} to go", "{rolling} rolling", "{parked} parked", "{home} home"]

  crossing = twin.town.houses.filter(one => 38 < one.spot_at(twin.town.now).x < 56)
  expect crossing.size >= 5
  for one in crossing {
    (x, y) = one.center_at(twin.town.now, twin.part_of_beat())
    (east, south) = (F64(x) / 100.0, F64(y) / 100.0)
    expect has_roof_for(color_near(tab, origin, east: east + 0.7, south: south - 2.2), one.width)
    if one.spot_at(twin.town.now + 3).x == one.spot_at(twin.town.now).x + 3 {
      hood = color_near(tab, origin, east: east + F64(one.width) / 2.0 + 4.8, south: south)
      expect hood.r > 200 and hood.b < 90
    }
  }

  id = twin.town.houses.find_where(one => one.is_home()) else panic("none home")
  settled = twin.town.houses[id]
  expect has_roof_for(color_near(tab, settled.rest(), east: 0.7, south: -1.2), settled.width)
  wisp = puffs.chimney_smoke(twin).first_where(puff => 0.3 < puff.age < 0.55) else panic("no smoke")
  expect color_near(tab, origin, east: F64(wisp.at.x), south: F64(wisp.at.y)).b > 125
  cellar = color_near(tab, twin.history.stories[id].old_lot)
  expect 140 > cellar.r > cellar.g > cellar.b > 45
}

test "night falls, and the lamps are lit" {
  set_time_limit(5m)
  tab = open_valley()
  tab.click("Hurry")
  wait(28s)
  redraw(tab)
  meadow = color_near(tab, Spot { x: 96, y: 1 })
  expect 40 < meadow.g < 100 and meadow.r < meadow.b + 15
  var twin = World(1)
  twin.advance(85.5)
  lit = motion.center_of(twin, twin.town.houses[church])
  expect color_near(tab, origin, east: F64(lit.x), south: F64(lit.y) + 1.0).r > 150
}

test "the move ends with fireworks, and then there's another town to move" {
  set_time_limit(10m)
  tab = open_valley()
  tab.click("Hurry")
  var twin = World(1)
  while not twin.is_done() {
    expect not tab.is_visible("Move another town")
    wait(10s)
    twin.advance(30.0)
  }

  expect tab.has_text(css(".foreman"), "All {twin.town.houses.size} houses are home")
  redraw(tab)
  spark = fireworks.sparks(twin.seconds + 1.5).last_where(one => 0.7 < one.size < 0.89)
    else panic("no sparks")
  middle = spark.at.mix(spark.end, 0.5)
  seen = color_near(tab, origin, east: F64(middle.x), south: F64(middle.y))
  wanted = spark.color.to_srgb() * 255
  expect (F32(seen.r) - wanted.r).abs() < 20 and (F32(seen.b) - wanted.b).abs() < 20

  // By now the river has moved to where the west of the town stood.
  expect viewer.is_water(color_near(tab, Spot { x: 13, y: 24 }))
  expect not viewer.is_water(color_near(tab, midstream))

  // A work can still be laid, and undone.
  for key in ["5", "w", "w", "w", "w", "w", "w", "w", "w", "e", "z"] { tab.press(key) }
  expect tab.is_visible("Bay undone.")

  tab.click("Move another town")
  expect tab.is_visible("0 home") and not tab.is_visible("Move another town")
  redraw(tab)
  expect is_green(color_near(tab, Spot { x: 94, y: 24 }))
  expect viewer.is_water(color_near(tab, midstream))
}
