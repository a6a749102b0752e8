// A color as a screen is given it: four whole values from 0 to 255, in sRGB.
import colors

pub data Color { red: u8, green: u8, blue: u8, alpha: u8 = 255 }

pub fn Color.is_opaque(self) -> Bool { @alpha == 255 }

pub Color is Shown {
  fn text(self) -> Text {
    digits = "#{@red.hex(2)}{@green.hex(2)}{@blue.hex(2)}"
    if @is_opaque() { digits } else { "{digits}{@alpha.hex(2)}" }
  }
}

pub Color is FromText {
  misfit = "must be a color such as #1a2b3c"

  // CSS's other spellings are refused, since a word such as "red" may be one of a theme's names.
  fn read(text: Str) -> Color? {
    if not text.starts_with("#") { return none }
    parsed = try colors.parse(text)
    Color { red: parsed.red(), green: parsed.green(), blue: parsed.blue(), alpha: parsed.alpha() }
  }
}

// A theme as an app gets it: every color by its name, with nothing left to work out.
pub type ColorTable = Map<Text, Color>
