// Whether people can create their own accounts. They can't, since a stranger could then join under
// a relative's name. Staff invite each of them.
pub const anyone_may_join = false
