// The styles that the parts of the screen share.
import extra/tui { Style }
import ./nursery { Color }

pub const faint = Style { dim: true }
pub const strong = Style { bold: true }
pub const key_style = Style { color: :cyan, bold: true }

// These shades can be read on both a dark and a light background.
table shade(sleeper: Color) -> u8 {
  :red    => 203
  :yellow => 178
  :green  => 71
  :blue   => 33
  :purple => 135
}

pub fn sleeper_style(sleeper: Color) -> Style {
  Style { color: :numbered(shade(sleeper)), bold: true }
}
