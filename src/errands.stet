// An errand is a conversation, which she has to keep going until the keeper has said their piece.
import ./shops { Shop }

// A keeper who is ignored for longer than this many beats loses the thread.
pub const patience = 4

pub type Errand {
  pub readonly shop: Shop,
  pub readonly item: Text,
  pub readonly lines: List<Text>,
  pub readonly lines_heard: Size = 0,
  pub readonly silence: Size = 0,  // beats since the last line
}

pub fn Errand.new(shop: Shop, item: Str, script: Str) -> Errand {
  Errand { shop, item, lines: script.lines().map(line => Text(line)) }
}

pub fn Errand.is_done(self) -> Bool { @lines_heard >= @lines.size }

pub fn Errand.hear_line(edit self) -> Text {
  require not @is_done()

  @silence = 0
  @lines_heard += 1
  @lines[@lines_heard - 1]
}

// Returns true if the keeper has lost the thread, and will have to start again.
pub fn Errand.neglect(edit self, beats: Size) -> Bool {
  require not @is_done()

  if @lines_heard == 0 { return false }

  @silence += beats
  if @silence <= patience { return false }

  (@lines_heard, @silence) = (0, 0)
  true
}
