// These keep one client, or one runaway visitor, from using up the server. SPEC.md gives none.

pub const books_per_client = 100
pub const campaigns_per_book = 10_000
pub const clicks_per_trail = 1_000

// A refund of all that's left is accepted even after this many.
pub const partial_refunds_per_sale = 100

// Each click, sale, share and refund that's being kept is one entry. --max-entries changes this.
pub const entries_per_client = 5_000_000
