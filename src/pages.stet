// The units that the walker, the declarations and the checker share. Addresses are kept as page
// numbers, since a translation never changes the offset within a page.

// Three levels of 512 entries.
pub const device_pages = 1 << 27

// An entry has 40 bits for a page number. An image may give a smaller physical space.
pub const max_physical_pages = 1 << 40

// A domain's position in the image.
pub type Domain = u32

pub type DevicePage = Int where 0 <= it < device_pages

// A physical page, or the end of a range of them.
pub type Page = Int where 0 <= it <= max_physical_pages

pub type Rights = read_only | write_only | read_write
