// Sunlight and colored lamplight for block worlds, repaired a little in each frame.

pub module

import ./light
import ./material

pub type Level = light.Level
pub type Light = light.Light
pub type Material = material.Material
