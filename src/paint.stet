// The picture's colors.
import extra/tui { Color, Style }
import ./recorder { Feeling }

pub type Paint = (u8, u8, u8)

pub const gold: Paint = (255, 200, 70)
pub const mist: Paint = (150, 170, 215)
pub const slate: Paint = (100, 105, 125)

pub table of_feeling(feeling: Feeling) -> Paint {
  :steady  => (245, 225, 185)
  :queasy  => (170, 215, 90)
  :seasick => (245, 115, 100)
}

// Blends from `first` at a share of 0 to `second` at 1.
pub fn mix(first: Paint, second: Paint, share: F64) -> Paint {
  (
    blend(first.0, second.0, share),
    blend(first.1, second.1, share),
    blend(first.2, second.2, share),
  )
}

fn blend(first: u8, second: u8, share: F64) -> u8 {
  u8((F64(first) + (F64(second) - F64(first)) * share).to_int_clamped(0, 255))
}

pub fn color(paint: Paint) -> Color { :rgb(paint.0, paint.1, paint.2) }

pub fn style(ink: Paint, paper: Paint) -> Style {
  Style { color: color(ink), background: color(paper) }
}
