// How tests build walls of boots.

pub fn boots_at(places: [Vec2]) -> List<Obstacle> {
  List.filled_by(places.size, id => Obstacle { id, kind: :boot, at: places[id], radius: 33 })
}

// Boots across the stream from the far bank, which reach the near one if there are six.
pub fn dam(x: F32, boots: Int) -> List<Obstacle> {
  boots_at(List.filled_by(boots, k => channel.place(x, -0.85 + F32(k) * 0.34)))
}
