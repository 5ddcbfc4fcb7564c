import ../stream/life

test "a story names the winner first" {
  expect story_of(:ousted(0, 2, :behind_boot))
    == Story { trout: 0, text: "Bramble turns Marl out, behind the boot." }
  expect story_of(:yielded(2, 0, :by_bank)).text == "Marl sizes up Bramble, and backs off."
}

test "the news tells of each hooking, escape, release, return and keeping" {
  events = [
    News.hooked(0, :olive), :escaped(1, :broke_line), :escaped(2, :threw_hook), :released(3),
    :returned(0, :behind_boot), :kept(4),
  ]
  expect events.map(news => story_of(news).text) == [
    "Bramble is hooked on the olive pattern.",
    "Duchess breaks the line, and gets away.",
    "Marl throws the hook, and gets away.",
    "Sorrel is released from the net.",
    "Bramble is back in its lie behind the boot.",
    "Vicar is kept by the angler.",
  ]
}

test "trout with different badges have different names" (a: u16, b: u16) {
  if Int(a) % life.badge_count != Int(b) % life.badge_count { expect name_of(a) != name_of(b) }
}
