// The cards that the host has handed out. They outlast the sessions, games and tables on them.
import ./clock { Span }
import ./day { GameId, PersonId, SessionId, TableId }

pub table Part | label: Str {
  runs         | "you run it"
  learns       | "new to you"
  knows        | "you know it"
}

// One session on someone's card, with the names that it had when the card was made.
pub data Line {
  session: SessionId,
  span: Span,
  game: GameId,
  title: Text,
  table: TableId,
  table_name: Text,
  part: Part,
}

// Everyone who wasn't away has a card, even if there's nothing on it. The fingerprint is the day's,
// as it was then.
pub data Handouts { cards: Map<PersonId, List<Line>>, fingerprint: Text }

// Returns the ids of the sessions, games and tables on the cards.
pub fn Handouts.ids(self) -> List<Int> {
  claim every _, card in @cards {
    every line in card {
      result.has(Int(line.session)) and result.has(Int(line.game)) and result.has(Int(line.table))
    }
  }

  @cards.values().flat_map(card => {
    card.flat_map(line => [Int(line.session), Int(line.game), Int(line.table)])
  })
}
