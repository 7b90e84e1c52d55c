// The first move that README.md gives, word for word.
import test_tabs { becomes_true, wait }
import ../places { church_site, east_lot }
import ../rules/spot { Spot }
import ../viewer { lay_short_street, open_valley, says, tap }

with test_tabs

test "README.md's first move runs as shown, even for a player who's slow to pause" {
  set_time_limit(10m)
  tab = open_valley()
  wait(each(0s, 15s))
  tab.click("Pause")
  lay_short_street(tab)
  tap(tab, church_site)
  expect says(tab, "The church, 10 m wide.")
  tab.click("Choose lot")
  tap(tab, east_lot)
  expect says(tab, "A lot is saved for it. It's too wide for a corner on its way.")
  for control in ["Send first", "Close"] { tab.click(control) }
  expect says(tab, "The church is held up. Tap the double yellow ring to widen a tight corner.")
  tap(tab, Spot { x: 32, y: 24 })
  tab.click("Hurry")
  expect becomes_true(3m, () => says(tab, "All 277 houses are home"))
}
