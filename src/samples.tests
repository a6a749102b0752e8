// Short ways for tests to write their values.
import ./color { Color }

pub fn hex(text: Str) -> Color { Color.read(text) else panic("that isn't a color") }
