// Reading the keys that are plain characters.
import extra/term_ui as ui

pub fn is_typed(any_of: Str) -> Bool { any_of.chars.any(key => ui.is_pressed(:char(key))) }
