// Who may do what.

// A member with a lower role is a citizen.
pub const clerk_role = 1
pub const head_clerk_role = 2
