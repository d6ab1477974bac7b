// The units that the walker, the declarations and the checker share. Addresses are kept as page
// numbers, since a translation never changes the offset within a page.

// An entry has 40 bits for a page number. An image may give a smaller physical space.
pub const max_physical_pages = 1 << 40

// A physical page, or the end of a range of them.
pub type Page = Int where 0 <= it <= max_physical_pages
