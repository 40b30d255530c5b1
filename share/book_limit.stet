// The most characters that the amendments that stand may come to, as src/book_size.stet counts
// them. It's here because the page quotes it too.
pub const size_limit = 16_000_000
