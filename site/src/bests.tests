import test_tabs { css }
import ./helpers { begin, best_tempos, exactly, open_page, paradiddle_at_120, perform, play_drill }

test "a clean drill sets a best for its lead, which outlasts a slower one, Clear and a reload"
    with test_tabs {
  set_time_limit(3m)
  tab = open_page()
  play_drill(tab, paradiddle_at_120, exactly(paradiddle_at_120))
  best = best_tempos(tab)
  expect best == ["Paradiddle, right: Best 120 bpm"]
  tab.click("Faster")
  tab.click("Stop")
  slower = Drill { ..paradiddle_at_120, tempo: 100 }
  play_drill(tab, slower, exactly(slower))
  expect tab.texts(css(".outcome")) == ["Clean"] and best_tempos(tab) == best
  tab.click("Clear")
  expect best_tempos(tab) == best
  tab.reload()
  expect best_tempos(tab) == best
}

test "bests that another tab saves during a drill are kept, and only rise" with test_tabs {
  set_time_limit(3m)
  (other_tab, kept) = each((100, 120), (160, 160))
  tab = open_page()
  roll = Drill { rudiment: :buzz_roll, lead: :left, tempo: 120 }
  perform(tab, exactly(roll), -begin(tab, roll), 8990)
  theirs = [Drill { ..roll, tempo: other_tab }, Drill { ..roll, lead: :right, tempo: 60 }]
  tab.store(:local, "bests", json.encode(Bests { fastest: theirs }))
  perform(tab, [], 8990, 9000)
  tab.reload()
  expect best_tempos(tab) == ["Buzz roll, right: Best 60 bpm", "Buzz roll, left: Best {kept} bpm"]
}
