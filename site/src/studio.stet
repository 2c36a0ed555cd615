// The scene that's being worked on.
import ./presets

pub var scene = presets.spiral()
