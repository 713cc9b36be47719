// Who may do what. Queries and mutations ask these functions, and don't test the user themselves.
import calls
import server/backend { User }
import server/private_rows { Private }
import ./roles
import ./roles { Role }

pub table Action | refusal: Str {
  control        | "Only a traffic controller can report, update or clear a problem."
  plan           | "Only a planner can change the lines and stops."
  see_reports    | "Only controllers and planners can see the reports."
  manage_people  | "Only an admin can manage people."
}

table may(role: Role, action: Action) -> Bool {
  :admin      | _                        => true
  :controller | :control or :see_reports => true
  :planner    | :plan or :see_reports    => true
  _           | _                        => false
}

// Whether someone of this rank has the role, or is an admin. Claims use this, and not `may`.
pub spec fn holds(rank: Int, role: Role) -> Bool {
  rank == role.rank() or rank == Role.admin.rank()
}

// The page offers only these, so it never tests a role itself.
pub fn allowed(rank: Int) -> List<Action> {
  Action.all.filter(action => may(roles.with_rank(rank), action))
}

pub fn permit(rank: Int, action: Action) {
  claim succeeds == match action {
    :control => holds(rank, :controller)
    :plan => holds(rank, :planner)
    :see_reports => holds(rank, :controller) or holds(rank, :planner)
    :manage_people => holds(rank, :admin)
  }

  if not may(roles.with_rank(rank), action) { fail calls.forbidden(action.refusal) }
}

// Returns none if the row is someone else's, even for an admin.
pub fn own<T>(user: User, stored: Private<T>) -> read T? {
  from stored

  claim if result is not none { stored.owner == user.id }

  stored.read(private_rows.read_as(user.id))
}
