// A referee for page tests, who knows only what's on the screen. It takes each color from the
// visible table and each light from the visible schedule, and shares no code with the rules.
import test_tabs { BrowserTab, css }
import ./driver { held, labels, playable, table_rows }

data Face { color: Text, rank: Int, ink: Text }

// Reads a label such as "Gold 2, red ink".
fn face(label: Str) -> Face {
  words = label.split(' ').list()
  rank = words[1][..1].to_int() else panic("that isn't a card's label")
  Face { color: words[0].lower_ascii(), rank, ink: words[2] }
}

fn look_up(glass_rows: [Text], light: Str, ink: Str) -> Text {
  row = glass_rows.first_where(it => it.starts_with(light)) else panic("that light has no row")
  column = ["red", "gold", "green", "blue"].find(ink) else panic("that ink has no column")
  row.split(' ').list()[column + 1]
}

// Returns the light on each seat. There are none for a round that's over, or that won't come.
fn scheduled(tab: BrowserTab, round: Int) -> List<Text> {
  tab.texts(css(".schedule tbody tr:nth-of-type({round + 1}) .light-name"))
}

// Checks the whole page, on the player's turn.
pub fn check_turn(tab: BrowserTab, round: Int) {
  glass_rows = table_rows(tab, ".glass-table")
  check_room(tab, glass_rows, scheduled(tab, round))
  check_hand(tab, glass_rows, round)

  played = labels(tab, ".played li", inner: "svg")
  led = played.first().map(label => face(label).color)
  hand = held(tab)
  following = hand.filter(label => led == face(label).color)
  expect playable(tab) == (if following.is_empty() { hand } else { following })

  // No other card is drawn, apart from the four that are sliding away.
  expect tab.count(css(".face")) == hand.size + played.size + (if round > 0 { 4 } else { 0 })
}

fn check_room(tab: BrowserTab, glass_rows: [Text], lights: [Text]) {
  expect tab.texts(css(".player .light-name")) == lights
  expect tab.count(css(".pane.tint-shade")) == lights.count(light => light == "Shade")
  for seat, light in lights {
    card = css(".played .seat-{seat} svg")
    if tab.count(card) == 0 { continue }
    shown = face(tab.name_of(card))
    expect shown.color == look_up(glass_rows, light, shown.ink)
  }
}

fn check_hand(tab: BrowserTab, glass_rows: [Text], round: Int) {
  var lights = List<Text>()
  for ahead in 0..4 {
    if scheduled(tab, round + ahead).first() is some(light) { lights.push(light) }
  }

  for at, label in held(tab) {
    shown = face(label)
    forecast = labels(tab, ".hand li:nth-of-type({at + 1}) .emblem")
    expect [shown.color] + forecast == lights.map(light => look_up(glass_rows, light, shown.ink))
  }
}

// Checks who won each round of a finished deal, and returns each seat's wins.
pub fn check_winners(tab: BrowserTab, rounds: Int, opener: Int) -> List<Int> {
  var leader = opener, wins = List.filled(4, 0)
  for round in 0..rounds {
    row = ".schedule tbody tr:nth-of-type({round + 1})"
    cards = List.filled_by(4, seat => tab.name_of(css("{row} td:nth-of-type({seat + 2}) .past")))
    var winner = leader
    for place in 1..4 {
      seat = (leader + place) % 4
      (card, best) = (face(cards[seat]), face(cards[winner]))
      if card.color == best.color and card.rank > best.rank { winner = seat }
    }

    expect cards.filter(label => label.contains(", led")) == [cards[leader]]
    expect cards.filter(label => label.ends_with(", won")) == [cards[winner]]
    wins[winner] += 1
    leader = winner
  }

  wins
}
