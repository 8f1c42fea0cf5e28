import random
import test_tabs { BrowserTab, css }
import ./helpers { best_tempos, exactly, open_page, paradiddle_at_120, perform }
import ./keys { Key }
import ./drill { Drill }

// These are the ranges that the page has ever offered, so they don't follow its constants.
type OfferedBounce = Int where 100 <= it <= 260
type OfferedTempo = Int where 40 <= it <= 200

const z_and_m = Keys {
  left: Key { code: "KeyZ", label: "Z" },
  right: Key { code: "KeyM", label: "M" },
}

fn key_text(key: Key) -> Text {
  "\{\"code\":{json.encode(key.code)},\"label\":{json.encode(key.label)}}"
}

// The settings just as the first version of the page saved them.
fn saved_text(pair: Keys, bounce: Int, bpm: Int) -> Text {
  both = "\{\"left\":{key_text(pair.left)},\"right\":{key_text(pair.right)}}"
  "\{\"keys\":{both},\"rebound\":{bounce},\"tempo\":{bpm}}"
}

fn come_back_to(bounce: Int, bpm: Int) -> BrowserTab {
  tab = open_page()
  tab.store(:local, "preferences", saved_text(z_and_m, bounce, bpm))
  tab.reload()
  tab
}

fn settings(tab: BrowserTab) -> Text {
  (tab.texts(css(".pad kbd")) + tab.texts(css(".controls .amount"))).join(", ")
}

test "any keys and bounce that were saved can be read, with any tempo that was ever offered" (
  pair: Keys,
  bounce: OfferedBounce,
  bpm: OfferedTempo,
) {
  found = json.decode<Preferences>(saved_text(pair, bounce, bpm))
  expect found.keys == pair and found.rebound == bounce
  expect json.decode<Preferences>(json.encode(found)) == found
}

test "a saved tempo from 40 to 49 opens at 50, with the same keys and bounce and no message"
    with test_tabs {
  set_time_limit(3m)
  (left_at, opens_at) = each((40, 50), (48, 50), (49, 50), (52, 52))
  tab = come_back_to(200, left_at)
  expect settings(tab) == "Z, M, {opens_at} bpm, 200 ms" and tab.value("Tempo") == "{opens_at}"
  shown = tab.screen()
  expect shown == come_back_to(200, opens_at).screen()
}

test "settings that are changed after coming back to 40 bpm are remembered" with test_tabs {
  tab = come_back_to(200, 40)
  tab.type("Bounce", "180")
  tab.reload()
  expect settings(tab) == "Z, M, 50 bpm, 180 ms"
  tab.type("Tempo", "120")
  tab.reload()
  expect settings(tab) == "Z, M, 120 bpm, 180 ms"
}

test "settings with a tempo that was never offered are ignored" with test_tabs {
  expect settings(come_back_to(200, each(39, 201))) == "F, J, 80 bpm, 160 ms"
}

test "in whatever order the settings are changed, each visit finds them all" with test_tabs {
  set_time_limit(3m)
  var rng = random.new(each(0..3)), order = ["Bounce", "Tempo", "Keys"]
  var pads = ["Z", "M"], bounce = 200, bpm = 50
  rng.shuffle(edit order)
  tab = come_back_to(bounce, 40 + rng.below(10))
  for control in order {
    match control {
      "Bounce" => {
        bounce = 100 + 5 * rng.below(33)
        tab.type(control, "{bounce}")
      }
      "Tempo" => {
        bpm = 50 + 2 * rng.below(76)
        tab.type(control, "{bpm}")
      }
      else => {
        pads.reverse()
        tab.click(control)
        for label in pads { tab.press(label.lower_ascii()) }
      }
    }

    tab.reload()
    expect settings(tab) == "{pads.join(", ")}, {bpm} bpm, {bounce} ms"
  }
}

test "settings from before there were drills open with no bests, and outlast a new one"
    with test_tabs {
  set_time_limit(3m)
  tab = come_back_to(200, 40)
  expect settings(tab) == "Z, M, 50 bpm, 200 ms" and best_tempos(tab).is_empty()
  tab.click("Drill right lead: Paradiddle")
  perform(tab, exactly(Drill { ..paradiddle_at_120, tempo: 50 }), -5300, 20_200, keys: "zm")
  tab.reload()
  expect best_tempos(tab) == ["Paradiddle, right: Best 50 bpm"]
  expect settings(tab) == "Z, M, 50 bpm, 200 ms"
}

test "best tempos that can't be read cost no settings" with test_tabs {
  tab = come_back_to(200, 90)
  tab.store(
    :local,
    "bests",
    each("nonsense", `{"fastest":[{"rudiment":"flam","lead":"left","tempo":0}]}`),
  )
  tab.reload()
  expect settings(tab) == "Z, M, 90 bpm, 200 ms" and best_tempos(tab).is_empty()
}

test "settings that can't be read cost no best tempos" with test_tabs {
  tab = come_back_to(200, 39)
  tab.store(:local, "bests", `{"fastest":[{"rudiment":"flam","lead":"left","tempo":72}]}`)
  tab.reload()
  expect best_tempos(tab) == ["Flam, left: Best 72 bpm"]
}
