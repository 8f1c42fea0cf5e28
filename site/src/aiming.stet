// Where the pointer or the slider has aimed the sticks.
import ./aim { Aim }

pub var target = Aim {}

pub fn aim_at(place: Aim) { @target = place }
