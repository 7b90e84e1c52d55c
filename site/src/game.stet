// The page's state, and what the player can do to it.
import ./camera { Camera }
import ./world { World }

pub var valley = World(1)
pub var eye = Camera()

pub fn advance(seconds: F64) { @valley.advance(seconds) }

pub fn resize(width: F64, height: F64) { @eye.resize(width, height) }
