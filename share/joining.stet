// Whether people can create their own accounts. If not, each of them has to be invited.
pub const anyone_may_join = true
