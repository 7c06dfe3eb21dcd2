// How lengths and pipe are written on the page.
import locale
import ../../share/pipe { Feet }

pub fn feet(length: Feet) -> Text { "{locale.number(length)} ft" }
