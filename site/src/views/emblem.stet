// Each color has a shape too, so that nothing on the page depends on telling colors apart.
import ../rules/glass { Color, Light }
import ../words

// Each outline fits a square of 24 units around the origin.
pub table outline(color: Color) -> Literal {
  :red   => "M0 10C-15 0-11-10-5-10Q-1.5-10 0-6Q1.5-10 5-10C11-10 15 0 0 10Z"
  :gold  => "M0-11L3.2-3.6 11.4-2.9 5.2 2.5 7 10.5 0 6.3-7 10.5-5.2 2.5-11.4-2.9-3.2-3.6Z"
  :green => "M10-10Q12 9-5 8L-9 11.5-11 9.5-8 6Q-11-10 10-10Z"
  :blue  => "M3-10.5A11 11 0 1 0 10.5 5A9 9 0 0 1 3-10.5Z"
}

pub fn tint_of(light: Light) -> Literal {
  match light {
    :through(pane) => pane.color.name
    :shade => "shade"
  }
}

pub view Emblem(color: Color) {
  <svg class="emblem tint-{color.name}" viewBox="-12 -12 24 24" role="img" aria-label={color.name}>
    <path d={outline(color)}/>
  </svg>
}

pub view LightName(light: Light) {
  <span class="light-name tint-{tint_of(light)}">{words.light_label(light)}</span>
}
