// SPEC.md gives no sizes, so these are generous ones for a club.
pub const max_players = 100
pub const max_name_length = 20   // in characters
pub const max_line_size = 2_000  // in bytes
pub const max_choices = 6        // a to f
pub const max_questions_each = 10
pub const max_lap_size = 10  // in questions from each author
