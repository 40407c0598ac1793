// How large a playtest can be.
pub const max_sheets = 12
pub const max_sheet_size = 30
