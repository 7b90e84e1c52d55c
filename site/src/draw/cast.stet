// Lists what there is to draw in a world.
import shading { saturate, sin }
import ../motion
import ../river
import ../world { World }
import ./houses { Figure }
import ./lots { Lot }
import ./rigs { Rig }

// A garden takes this long to grow, or to go back to meadow.
const garden_seconds = 40.0
const deck_height = 1.1

// The houses, from north to south, so that nearer ones are drawn over farther ones.
pub fn figures(valley: World) -> List<Figure> {
  List
    .filled_by(valley.town.houses.size, id => figure(valley, id))
    .sorted_by(one => one.at.y.to_int_clamped())
}

pub fn figure(valley: World, id: Int) -> Figure {
  one = valley.town.houses[id]
  bounce = sin(F32(valley.seconds) * 11 + F32(id)) * 0.07
  jacked = if one.place is :trailer(trip) { motion.jacked(trip, valley.beats()) } else { 0 }
  Figure.of(id, one.width, motion.center_of(valley, one), jacked * (deck_height + bounce))
}

pub fn rigs_out(valley: World) -> List<Rig> {
  valley.town.houses.filter_map(one => {
    :trailer(trip) = one.place else return none
    Rig.of(trip, one.width, valley.beats())
  })
}

pub fn all_lots(valley: World) -> List<Lot> {
  map = valley.town.land
  var found =
    Map.of(map.spots_of(:new_lot) + map.spots_of(:parking), at => (at, Lot.of(map, at, 0, 0)))
  for id, story in valley.history.stories {
    one = valley.town.houses[id]
    if one.lot() is some(at) {
      found[at] = Lot.of(map, at, one.width, growth(valley, story.got_home))
    }

    // The river is drawn over the foundations that it takes, so they crumble a little at a time.
    old_lot = Lot.of(map, story.old_lot, one.width, 1 - growth(valley, story.left))
    has_sandbags = not one.has_moved and river.is_on_brink(map, story.old_lot)
    found[story.old_lot] = Lot { ..old_lot, ground: :old_lot, has_sandbags }
  }

  found.values()
}

fn growth(valley: World, since: F64?) -> F32 {
  start = since else return 0
  saturate(F32((valley.seconds - start) / garden_seconds))
}
