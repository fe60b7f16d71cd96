// Sunlight and colored lamplight for block worlds, repaired a little in each frame.

pub module

import ./light

pub type Level = light.Level
pub type Light = light.Light
