// What nearly every shader needs to know about the frame that it's drawing.
import shading { Rgb, Vec2, rgb, smoothstep, white }
import ../stream/day
import ./viewport { Viewport }

// An F32 gets coarse as it grows, so the shaders' clock starts again after this many seconds.
const clock_period = 3600.0

// The whole picture is multiplied by `light` at the end. `night` runs from 0 to 1.
pub data Scene { viewport: Viewport, time: F32, light: Rgb, night: F32 }

pub fn Scene.new(viewport: Viewport, time: F64) -> Scene {
  hour = F32(day.progress(time))
  night = smoothstep(0.74, 0.83, hour) * smoothstep(1, 0.94, hour)
  Scene {
    viewport,
    time: F32(time.floor_mod(clock_period)),
    light: sunlight(hour).mix(moonlight, night),
    night,
  }
}

const moonlight = rgb(0.14, 0.22, 0.5)

// The day has a rosy dawn, a clear noon and a golden evening. It ends as it began, behind the
// night.
fn sunlight(hour: F32) -> Rgb {
  dawn = rgb(0.95, 0.68, 0.74)
  dawn
    .mix(white * 1.08, smoothstep(0, 0.14, hour))
    .mix(rgb(1.35, 0.82, 0.7), smoothstep(0.52, 0.72, hour))
    .mix(dawn, smoothstep(0.85, 0.9, hour))
}

// The color to draw something in, so that it keeps its hue at any hour and glows in the dark.
pub fn Scene.glowing(self, color: Rgb) -> Rgb { color.over(@light) * (1 + @night * 0.2) }

pub fn Scene.cover(self, distance: F32) -> F32 { @viewport.cover(distance) }

pub fn Scene.uv_of(self, at: Vec2) -> Vec2 { @viewport.uv_of(at) }
