import test_tabs { css, wait }
import ./helpers { open_page, play }

with test_tabs

test "the page fits its window, with the newest line in sight" {
  (width, height) = each((360, 780), (1366, 650))
  tab = open_page()
  play(tab, "RLRLRLRRLRLRLRLLRLRR")
  tab.resize(width, height)
  wait(1s)
  expect not tab.overflows_horizontally(css("html"))
  paper = tab.bounding_box(css(".lines"))
  newest = tab.bounding_boxes(css(".staff")).last() else panic("nothing was written")
  expect newest.y + newest.height <= min(paper.y + paper.height + 1.0, F64(height))
}

test "nothing that's done at random breaks the page" {
  set_time_limit(3m)
  tab = open_page()
  play(tab, "RLRR")
  tab.run_random_steps(40)
}
