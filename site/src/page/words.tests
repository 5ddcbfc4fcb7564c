import ../stream/life

test "a story names the winner first" {
  expect story_of(:ousted(0, 2, :behind_boot))
    == Story { trout: 0, text: "Bramble turns Marl out, behind the boot." }
  expect story_of(:yielded(2, 0, :by_bank)).text == "Marl sizes up Bramble, and backs off."
}

test "trout with different badges have different names" (a: u16, b: u16) {
  if Int(a) % life.badge_count != Int(b) % life.badge_count { expect name_of(a) != name_of(b) }
}
