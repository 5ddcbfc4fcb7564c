// Which part of the stream the window shows. The stream runs along the window's longer side, so it
// flows to the right on a desk and downward on a phone.
import shading { Camera2d, Vec2, clamp, smoothstep, vec2 }
import ../stream/channel

// `pixel` is the size of one pixel, in centimeters.
pub data Viewport { camera: Camera2d, is_upright: Bool, pixel: F32 }

pub fn Viewport.new(width: F32, height: F32) -> Viewport {
  (along, across) = (max(max(width, height), 1), max(min(width, height), 1))

  // A very narrow window shows more of the stream's length, so as to keep both banks in view.
  length = clamp(390 * along / across, channel.length, channel.length + channel.margin)
  size = vec2(length, length * across / along)
  Viewport {
    camera: Camera2d { top_left: vec2(channel.length / 2, 0) - size / 2, size },
    is_upright: height > width,
    pixel: length / along,
  }
}

// Every picture but the last is drawn with the stream running to the right. This gives the point
// in such a picture that a point in the window shows. Both run from (0, 0) to (1, 1).
pub fn Viewport.turn(self, uv: Vec2) -> Vec2 {
  if @is_upright { vec2(uv.y, 1 - uv.x) } else { uv }
}

pub fn Viewport.place_at(self, uv: Vec2) -> Vec2 { @camera.top_left + @turn(uv) * @camera.size }

pub fn Viewport.uv_of(self, at: Vec2) -> Vec2 { (at - @camera.top_left) / @camera.size }

// The reverse of `place_at`.
pub fn Viewport.in_window(self, at: Vec2) -> Vec2 {
  uv = @uv_of(at)
  if @is_upright { vec2(1 - uv.y, uv.x) } else { uv }
}

// How much of a pixel a shape covers, given the distance to its edge, which is negative inside it.
pub fn Viewport.cover(self, distance: F32) -> F32 {
  smoothstep(@pixel * 0.8, @pixel * -0.8, distance)
}
