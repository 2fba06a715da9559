// Tests write a card as its ink and rank, as in "gold3".
import ./cards { Card }
import ./glass { Color }

pub fn card(name: Str) -> Card {
  ink = Color.from_name(name[..name.size - 1]) else panic("that isn't an ink")
  rank = name[name.size - 1..].to_int() else panic("that isn't a rank")
  Card { ink, rank }
}

pub fn hand(names: Str) -> List<Card> { names.split(' ').list().map(name => card(name)) }
