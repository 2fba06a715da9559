// The inks, the panes, and the one table that says what each pane does to each ink.
import json { Json }

// A color is both an ink that a card is printed in and a suit that it can show.
pub table Color | label: Str {
  red           | "Red"
  gold          | "Gold"
  green         | "Green"
  blue          | "Blue"
}

pub table Pane | label: Str | color: Color {
  ruby         | "Ruby"     | :red
  amber        | "Amber"    | :gold
  emerald      | "Emerald"  | :green
  sapphire     | "Sapphire" | :blue
}

pub Pane is Json

// What falls on a seat. It's in shade while the cat lies on the pane above it.
pub type Light = through(Pane) | shade

pub table tint(light: Light, ink: Color) -> Color {
  :through(:ruby)     | :gold  => :red
  :through(:ruby)     | :green => :gold
  :through(:amber)    | :green => :gold
  :through(:amber)    | :blue  => :green
  :through(:emerald)  | :red   => :gold
  :through(:emerald)  | :gold  => :green
  :through(:sapphire) | :gold  => :green
  :through(:sapphire) | :green => :blue
  _                   | _      => ink
}

claim every ink: Color { tint(:shade, ink) == ink }

// Every pane leaves a suit empty, and any other pane can fill that suit again.
claim every pane: Pane {
  any suit: Color {
    every other: Pane { can_show(other, suit) == (other != pane) }
  }
}

// No light changes the order of the inks, so a hand that's sorted by ink stays grouped by suit.
claim every light: Light {
  every a: Color {
    every b: Color {
      Int(a) > Int(b) or Int(tint(light, a)) <= Int(tint(light, b))
    }
  }
}

spec fn can_show(pane: Pane, suit: Color) -> Bool {
  any ink: Color { tint(:through(pane), ink) == suit }
}
