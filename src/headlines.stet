// What the driving screen is telling the player: the news, and the answer to the last key. They're
// kept apart, so that pressing a key can neither wipe the news nor hold it up.
import ./controls { ticks_per_second }

// News has this long before the next in the queue takes its place.
const ticks_to_read = 2 * ticks_per_second

// If nothing takes its place, a line stays this long.
const ticks_to_linger = 5 * ticks_per_second

type Line { text: Text, ticks_shown: Size = 0 }

pub type Headlines { news: Line? = none, waiting: Deque<Text> = Deque(), answer: Line? = none }

pub fn Headlines.new() -> Headlines { Headlines {} }

// Passes one tick, and adds its news to the queue.
pub fn Headlines.tick(edit self, happened: [Text]) {
  age(edit @news)
  age(edit @answer)

  // A row of flags is buried in quick succession, and that mustn't hold up other news for long.
  for text in happened {
    if not @waiting.has(text) { @waiting.push_back(text) }
  }

  if @news is some(line) and line.ticks_shown < ticks_to_read { return }
  if @waiting.pop_front() is some(text) { @news = Line { text } }
}

// Shows news that can't wait its turn. A line that it cuts short is told again.
pub fn Headlines.interrupt(edit self, text: Str) {
  if @news is some(line) and line.ticks_shown < ticks_to_read { @waiting.push_front(line.text) }
  @news = Line { text }
}

fn age(edit slot: Line?) {
  edit line = slot else return
  line.ticks_shown += 1
  if line.ticks_shown == ticks_to_linger { slot = none }
}

pub fn Headlines.reply(edit self, text: Str) { @answer = Line { text } }

// At most two, with the news first.
pub fn Headlines.lines(self) -> List<Text> { [@news, @answer].filter_map(line => line?.text) }

test "a run of the same news doesn't hold up what follows it" {
  var headlines = Headlines.new()
  for _ in 0..8 { headlines.tick(["buried"]) }
  headlines.tick(["landmark"])
  for _ in 0..2 * ticks_to_read { headlines.tick([]) }
  expect headlines.lines() == ["landmark"]
}

test "an interruption shows at once, and a line is told again only if it was cut short" {
  (ticks_shown, next) = each((0, "boarded"), (19, "boarded"), (20, "squall"))
  var headlines = Headlines.new()
  headlines.tick(["boarded"])
  for _ in 0..ticks_shown { headlines.tick([]) }
  headlines.interrupt("squall")
  for _ in 0..ticks_to_read {
    expect headlines.lines() == ["squall"]
    headlines.tick([])
  }

  expect headlines.lines() == [next]
}
