// The escape sequences that control a terminal. The colors themselves are in paint and sketch.

pub const reset_colors = "\u{1b}[0m"

pub const hide_cursor = "\u{1b}[?25l"
pub const show_cursor = "\u{1b}[?25h"
pub const save_cursor = "\u{1b}7"
pub const restore_cursor = "\u{1b}8"

// With wrapping off, a line that's too long for the window is cropped.
pub const wrapping_off = "\u{1b}[?7l"
pub const wrapping_on = "\u{1b}[?7h"

// What comes between these two isn't shown until it's whole.
pub const begin_update = "\u{1b}[?2026h"
pub const end_update = "\u{1b}[?2026l"

pub const clear_screen = "\u{1b}[2J"
pub const clear_below = "\u{1b}[J"
pub const clear_line = "\r\u{1b}[K"

// Rows and columns count from 0.
pub fn go_to(row: Int, column: Int) -> Text { "\u{1b}[{row + 1};{column + 1}H" }
