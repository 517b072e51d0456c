// Who may do what.
import server/verbs

pub const citizen_role = 0
pub const clerk_role = 1
pub const head_clerk_role = 2

pub type HeadClerk = verbs.HasRole<Text, head_clerk_role>
