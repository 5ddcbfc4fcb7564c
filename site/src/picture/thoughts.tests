import ../stream/stream { seam, stocked }

test "the fly has a ring for its verdict, unless the trout refuses it" {
  (length, rings) = each((44, 1), (45, 0))
  var stream = stocked([length])
  stream.cast(:mayfly, seam + shading.vec2(60, 0))
  found = circles(stream, stream.trout[0]).filter(circle => circle.at == stream.rod.fly()?.at)
  expect found.size == rings and found.all(circle => circle.color == color_of(:worth_chasing))
}
