// What nearly every shader needs to know about the frame that it's drawing.
import shading { Vec2 }
import ./viewport { Viewport }

// An F32 gets coarse as it grows, so the shaders' clock starts again after this many seconds.
const clock_period = 3600.0

pub data Scene { viewport: Viewport, time: F32 }

pub fn Scene.new(viewport: Viewport, time: F64) -> Scene {
  Scene { viewport, time: F32(time.floor_mod(clock_period)) }
}

pub fn Scene.cover(self, distance: F32) -> F32 { @viewport.cover(distance) }

pub fn Scene.uv_of(self, at: Vec2) -> Vec2 { @viewport.uv_of(at) }
