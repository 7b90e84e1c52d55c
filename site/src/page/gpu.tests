// The page without a GPU, and after losing one.
import test_tabs { BrowserTab, TestColor, css, open_tab, wait }
import ../places { midstream }
import ../rules/spot { Spot }
import ../viewer { color_near, is_sandy, open_valley, redraw }

with test_tabs

test "a browser with no GPU is told so" {
  expect open_tab("/").is_visible("This page needs WebGPU.")
}

test "the move goes on from where it was after the GPU is lost" {
  set_time_limit(5m)
  tab = open_valley()
  wait(5s)
  tab.click("Pause")
  before = tab.texts(css(".progress li"))
  tab.lose_gpu()
  wait(10s)
  redraw(tab)
  expect tab.texts(css(".progress li")) == before
  expect is_sandy(color_near(tab, Spot { x: 90, y: 24 }))
}

// The colors at a grid of places all over the canvas.
fn picture(tab: BrowserTab) -> List<TestColor> {
  redraw(tab)
  box = tab.bounding_box(css("canvas"))
  List.filled_by(
    25,
    k => tab.color_at(
      css("canvas"),
      box.width * F64(1 + k % 5) / 6.0,
      box.height * F64(1 + k / 5) / 6.0,
    ),
  )
}

test "the picture returns where it was left after the GPU is lost, but not in another town" {
  set_time_limit(5m)
  tab = open_valley()
  wait(1s)
  tab.click("Pause")
  for key in ["+", "+", "+", "left"] { tab.press(key) }
  before = picture(tab)
  tab.lose_gpu()
  wait(10s)
  expect picture(tab) == before and not tab.is_disabled("Zoom out")

  tab.click("Another town")
  tab.click("Start")
  redraw(tab)
  expect tab.is_disabled("Zoom out") and viewer.is_water(color_near(tab, midstream))
  expect is_sandy(color_near(tab, Spot { x: 90, y: 24 }))
}

type Step = keys(List<Text>) | resize(Int, Int) | another_town | lose_gpu | wait_for_gpu

// What a paused page shows after these steps. If it `keeps_gpu`, the browser never takes that away.
fn shown_after(steps: [Step], keeps_gpu: Bool) -> (Text, List<TestColor>) {
  tab = open_valley()
  wait(1s)
  tab.click("Pause")
  for step in steps {
    match step {
      :keys(keys) => for key in keys { tab.press(key) }
      :resize(width, height) => tab.resize(width, height)
      :another_town => {
        tab.click("Another town")
        tab.click("Start")
        tab.click("Pause")
      }
      :lose_gpu => if not keeps_gpu { tab.lose_gpu() }
      :wait_for_gpu => wait(10s)
    }

    wait(500ms)
  }

  shown = (tab.screen(), picture(tab))
  tab.close()
  shown
}

test "whatever the player does, the page ends up as it would have if the GPU had never been lost" {
  set_time_limit(5m)
  (wide, tall, closer) = (Step.resize(640, 360), Step.resize(360, 640), Step.keys(["+", "+", "up"]))
  steps: List<Step> = each(
    [wide, closer, :lose_gpu, :wait_for_gpu, :keys(["right"]), :lose_gpu, :wait_for_gpu],
    [wide, :lose_gpu, closer, :wait_for_gpu],
    [tall, :lose_gpu, :wait_for_gpu],
    [wide, :another_town, closer, :lose_gpu, :wait_for_gpu],
    [tall, closer, :lose_gpu, :another_town, :wait_for_gpu],
    [wide, :lose_gpu, :another_town, closer, :wait_for_gpu],
  )

  expect shown_after(steps, keeps_gpu: false) == shown_after(steps, keeps_gpu: true)
}
