// Whether people can create their own accounts. Everyone who has one can follow the election, so
// the secretary invites each of them.
pub const anyone_may_join = false
