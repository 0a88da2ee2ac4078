// The numbers that a caller gives to its objects and its groups.

pub type ObjectId = Int

// An id that code can hold, since in a proof an Int has no limit. A proof needs one to call code
// such as `group_of`. Stet infers that when it proves this package, but not for an importer.
pub type CodeId = ObjectId where Int.min_value() <= it <= Int.max_value()
