// Who may do what. One server holds one cellar, and everyone with an account works in it.
import server/http

pub const owner_role = 1

// The owner. The library's `Staff` is its name for a caller with a role, and not the cellar's
// staff.
pub type Owner = http.Staff<Text>

// The owner, or one of the cellar's staff.
pub type Worker = http.SignedIn<Text>
