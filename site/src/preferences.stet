// What the browser remembers between visits.
import json { Json }
import storage
import ./bounce { Rebound, usual_rebound }
import ./keys { Keys, home_keys }
import ./tempo { Tempo, fastest_tempo, slowest_tempo }

// Earlier versions of the page saved tempos down to 40. Refusing one of those would lose the keys
// and the bounce that were saved with it.
type SavedTempo = Int where 40 <= it <= fastest_tempo

data Preferences {
  keys: Keys = home_keys,
  rebound: Rebound = usual_rebound,
  tempo: SavedTempo = 80,
}

Preferences is Json

// Whatever the page saves, it can read at the next visit.
claim every kept: Preferences { json.try_decode<Preferences>(json.encode(kept)) == kept }

live saved = storage.slot("preferences", Preferences {})

pub live chosen_keys = @saved.value.keys
pub live rebound = @saved.value.rebound
pub live tempo: Tempo = max(@saved.value.tempo, slowest_tempo)

pub fn set_keys(chosen: Keys) { @saved.change(it => it.keys = chosen) }

pub fn set_rebound(chosen: Rebound) { @saved.change(it => it.rebound = chosen) }

pub fn set_tempo(chosen: Tempo) { @saved.change(it => it.tempo = chosen) }
