// Short ways for tests to write their values.
import ./color { Color }
import ./vision { Matrix }

pub fn hex(text: Str) -> Color { Color.read(text) else panic("that isn't a color") }

// From Machado, Oliveira and Fernandes (2009), at full severity.
pub const deuteranopia: Matrix = [
  [0.367322, 0.860646, -0.227968],
  [0.280085, 0.672501, 0.047413],
  [-0.011820, 0.042940, 0.968881],
]
