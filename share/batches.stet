// How many drafts a legal officer may publish as one act.
pub fn is_allowed_count(count: Int) -> Bool { 2 <= count <= 10 }

pub const count_rule = "Choose two to ten submitted drafts."
