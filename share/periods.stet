// The server counts by these, and the page explains them.

// A check-in counts through this many days after the day that it was made.
pub const fresh_days = 14

// A new reviewer has this many days for their first check-in.
pub const first_check_in_days = 7

// A date that's further off than this is taken for a slip of the keyboard.
pub const furthest_days = 365

// A link works through this many days after the day of its mail.
pub const link_days = 30
