// Where each message goes on the map of a conversation.
import ../case/threads { Conversation, Threads }

pub const card_width = 184
pub const card_height = 92
const column_gap = 18
const row_gap = 44
const corner = 14

pub data Spot { column: Int, row: Int }

pub fn Spot.left(self) -> Int { @column * (card_width + column_gap) }

pub fn Spot.top(self) -> Int { @row * (card_height + row_gap) }

// A message's first answer goes straight below it, and each later one starts a new column.
pub fn arrange(conversation: Conversation, threads: Threads) -> Map<Size, Spot> {
  var spots = Map<Size, Spot>(), column = 0
  for i, message in conversation.members {
    parent = threads.link(message)?.parent
    if i > 0 and parent != conversation.members[i - 1] { column += 1 }
    row = parent.map(it => spots[it].row + 1) else 0
    spots[message] = Spot { column, row }
  }

  spots
}

// An SVG path. A branch leaves by the parent's side, where the rest of its row is always empty.
pub fn connector(parent: Spot, child: Spot) -> Text {
  x = child.left() + corner
  if parent.column == child.column { return "M{x} {parent.top() + card_height}V{child.top()}" }
  y = parent.top() + card_height / 2
  "M{parent.left() + card_width} {y}H{x - corner}Q{x} {y} {x} {y + corner}V{child.top()}"
}
