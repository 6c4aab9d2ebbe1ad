test "frames with the same buttons share a word" {
  expect to_words([40, 40, 40, 0, 0, 1]).join(" ") == "right+b:3 wait:2 up:1"
  expect to_words([63]).join(" ") == "up+down+left+right+a+b:1"
  expect to_words([]).is_empty()
}

test "a route reads back as it was written" (holds: List<(Buttons, u8)>) {
  var route = List<Buttons>()
  for (buttons, frames) in holds { route.grow_by(frames, buttons) }
  expect from_words(to_words(route)) == route
}

test "a very long hold takes several words" {
  route: Route = List.filled(2000, 2)
  expect to_words(route).join(" ") == "down:999 down:999 down:2"
  expect from_words(to_words(route)) == route
}

test "a line has six words" {
  expect to_lines([1, 2, 1, 2, 1, 2, 4, 4]) == ["up:1 down:1 up:1 down:1 up:1 down:1", "left:2"]
  expect to_lines([]).is_empty()
}

test "a word that isn't a hold is refused" {
  word: Text = each(
    "",
    "up",
    "up:",
    ":1",
    "up:0",
    "up:-1",
    "up:1000",
    "up:99999999999999999999",
    "up:1:1",
    "up+:1",
    "start:1",
    "wait+a:1",
  )

  expect from_words(["a:1", word]) fails BadWord { .. }
}
