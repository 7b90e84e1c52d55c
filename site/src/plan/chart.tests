import ../rules/sketch { town_of }
import ./haul

test "a chart and its town agree on which lots would shut in a parked house" {
  var place = town_of(["", " 6 9 5         P", " ======-+-+-+-+-"])
  expect haul.park(edit place, 1) == :sent
  (chart, id) = (Chart.of(place), each(0..3))
  plots = spot.everywhere.filter(at => at.is_plot())
  shutting = plots.filter(at => place.would_shut_in(id, at))
  expect plots.filter(at => chart.would_shut_in(place, at, Load.of(place, id))) == shutting
  expect shutting.has(Spot { x: 13, y: 1 }) == (id == 0)
}
