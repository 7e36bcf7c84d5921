// Where everything goes on the screen. Columns and rows count from 0.
import ./grid

pub const screen_columns = 80
pub const screen_rows = 24

// A line of text begins after a margin, and can run to the screen's edge.
pub const margin = 1
pub const line_width = screen_columns - margin

// The rows, from the top.
pub const title_row = 0
pub const aims_row = 1
pub const picture_top = 2
pub const cursor_row = picture_top + grid.height
pub const message_row = cursor_row + 1
pub const upper_keys_row = cursor_row + 2
pub const lower_keys_row = cursor_row + 3

// Where each thing begins that isn't the first on its row.
pub const score_column = 44
pub const entrance_column = 24
pub const lane_column = 65
pub const weather_column = 39
