// Which of the two versions something belongs to.

pub type Side = old_version | new_version
