// The styles of all the text around the map, and in the boxes over it.
import extra/tui { Style }

pub const plain = Style { color: :numbered(252), background: :numbered(16) }
pub const heading = Style { color: :numbered(180), bold: true }
pub const quiet = Style { color: :numbered(245) }
pub const good = Style { color: :numbered(114) }
pub const alarm = Style { color: :numbered(203), bold: true }
