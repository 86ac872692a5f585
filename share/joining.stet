// Whether people can create their own accounts. If not, engineers and admins have to invite each of
// them.
pub const anyone_may_join = false
