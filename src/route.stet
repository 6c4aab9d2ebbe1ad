// A route is the buttons that are held in each frame from power-on. It's written as one word for
// each hold, such as `right+b:8`, or `wait:2` for no buttons. src/playback.stet says what a route
// does when it's played.
import ./machine { Button, Buttons }

pub type Route = List<Buttons>

// A longer hold takes several words.
const max_word_frames = 999

const words_per_line = 6

pub type BadWord { pub word: Text }

BadWord is Shown {
  fn text(self) -> LogLine {
    "{@word} isn't a hold, such as right+b:8 or wait:2, of 1 to {max_word_frames} frames"
  }
}

// The route, and then these buttons for some frames.
pub spec fn with_hold(route: [Buttons], buttons: Buttons, frames: Int) -> [Buttons] {
  claim result.size == route.size + max(frames, 0)
  claim every at in 0..result.size {
    result[at] == if at < route.size { route[at] } else { buttons }
  }

  if frames <= 0 { route } else { with_hold(route, buttons, frames - 1) + [buttons] }
}

// The frames that a word stands for.
spec fn frames_of(word: Text) -> [Buttons] {
  if parse_hold(word) is some((buttons, frames)) { with_hold([], buttons, frames) } else { [] }
}

// Each word is a hold, and together they're the route.
pub spec fn spell(words: [Text], route: [Buttons]) -> Bool {
  (every word in words { parse_hold(word) is not none })
    and words.flat_map(word => frames_of(word)) == route
}

pub fn to_words(route: [Buttons]) -> List<Text> {
  claim spell(result, route)
  claim every word in result { not word.has(' ') }

  var words = List<Text>(), start: Size = 0
  while start < route.size {
    rest = route[start..].first_items(max_word_frames)
    frames = rest.find_where(buttons => buttons != rest[0]) else rest.size
    words.push(hold_text(rest[0], frames))
    start += frames
  }

  words
}

// The route's words, a few to a line, with a space between each two.
pub fn to_lines(route: [Buttons]) -> List<Text> {
  claim result.flat_map(line => line.parts(' ')) == to_words(route)

  words = to_words(route)
  var lines = List<Text>(), start: Size = 0
  while start < words.size {
    line = words[start..].first_items(words_per_line)
    lines.push(line.join(" "))
    start += line.size
  }

  lines
}

fn hold_text(buttons: Buttons, frames: Size) -> Text {
  claim if 1 <= frames <= max_word_frames { parse_hold(result) == (buttons, frames) }
  claim not result.has(' ')

  "{buttons_text(buttons)}:{frames}"
}

// The text is these buttons' names, in any order, with a plus between each two.
spec fn is_naming(text: [u8], buttons: Buttons) -> Bool {
  if buttons == 0 { return text == "wait" }
  (every part in text.parts('+') {
    any button: Button { part == button.name }
  })
    and every button: Button {
      text.parts('+').has(button.name) == ((buttons & button.bit) != 0)
    }
}

fn buttons_text(buttons: Buttons) -> Text {
  claim is_naming(result, buttons) and not result.has(':') and not result.has(' ')

  if buttons == 0 { return "wait" }
  Button.all.filter(button => (buttons & button.bit) != 0).map(button => button.name).join("+")
}

pub fn from_words(words: [Text]) -> Route {
  claim succeeds == every word in words { parse_hold(word) is not none }
  claim if succeeds { spell(words, result) }

  var route = List<Buttons>()
  for word in words {
    (buttons, frames) = parse_hold(word) else fail BadWord { word }
    route.grow_by(frames, buttons)
  }

  route
}

pub proof fn a_route_reads_back(route: [Buttons]) { claim from_words(to_words(route)) == route }

// Returns a word's buttons and its number of frames.
pub fn parse_hold(word: Str) -> (Buttons, Size)? {
  (names, digits) = word.cut(':')
  frames = try (try digits).parse_digits(10)
  if not (1 <= frames <= max_word_frames) { return none }
  (try parse_buttons(names), Int(frames))
}

fn parse_buttons(names: Str) -> Buttons? {
  claim every buttons: Buttons {
    if is_naming(names, buttons) { result == buttons }
  }

  if names == "wait" { return 0 }
  var held: Buttons = 0
  spec var done: List<[u8]> = []
  for name in names.split('+') {
    invariant done + _rest.remaining() == names.parts('+')
    invariant every button: Button { done.has(button.name) == ((held & button.bit) != 0) }

    held |= (try Button.from_name(name)).bit
    spec done += [name]
  }

  proof same_bits(held)
  held
}

proof fn same_bits(held: Buttons) {
  claim every buttons: Buttons {
    if every button: Button { ((held & button.bit) != 0) == ((buttons & button.bit) != 0) } {
      held == buttons
    }
  }
}
