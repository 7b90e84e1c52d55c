// Everything that goes on in the valley. It has no part on the GPU, so it outlasts losing that.
import random { Rng }
import ./rules/town { Town }
import ./valley

pub type World { pub readonly town: Town, pub readonly seconds: F64 = 0.0, rng: Rng }

pub fn World.new(seed: Int) -> World {
  var rng = random.new(seed)
  World { town: valley.found_town(edit rng), rng }
}

pub fn World.advance(edit self, seconds: F64) { @seconds += seconds }
