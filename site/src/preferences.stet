// What the browser remembers between visits.
import json { Json }
import storage
import ./bounce { Rebound, usual_rebound }
import ./keys { Keys, home_keys }
import ./tempo { Tempo }

data Preferences { keys: Keys = home_keys, rebound: Rebound = usual_rebound, tempo: Tempo = 80 }
Preferences is Json

live saved = storage.slot("preferences", Preferences {})

pub live chosen_keys = @saved.value.keys
pub live rebound = @saved.value.rebound
pub live tempo = @saved.value.tempo

pub fn set_keys(chosen: Keys) { @saved.change(it => it.keys = chosen) }

pub fn set_rebound(chosen: Rebound) { @saved.change(it => it.rebound = chosen) }

pub fn set_tempo(chosen: Tempo) { @saved.change(it => it.tempo = chosen) }
