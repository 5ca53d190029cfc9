// Who may read a home's profile. Other modules can only look inside one through these functions.
import server/http { SignedIn, Staff }
import server/private_rows { Private }
import server/saved_state { Tx }
import ./state { Home, Role, State }

// Who is asking. Only this module can make one, so a handler can't ask as someone else.
pub check Viewer { pub readonly id: Text, rank: Int }

pub fn as_member(caller: SignedIn<Text>) -> Viewer {
  claim result.id == caller.id and result.rank == caller.role

  Viewer { id: caller.id, rank: caller.role }
}

pub fn as_staff(caller: Staff<Text>) -> Viewer {
  claim result.id == caller.id and result.rank == caller.role

  Viewer { id: caller.id, rank: caller.role }
}

// Whoever a change is made for.
pub fn as_writer(tx: Tx) -> Viewer {
  claim result.id == tx.user_id and result.rank == tx.role

  Viewer { id: tx.user_id, rank: tx.role }
}

// Returns none if the viewer may not see this home.
pub fn read_home(viewer: Viewer, stored: Private<Home>) -> Home? {
  claim (result is not none) == (stored.owner == viewer.id or viewer.rank >= 1)

  owner = if viewer.rank >= Role.coordinator.rank { stored.owner } else { viewer.id }
  stored.read(private_rows.read_as(owner))
}

// What a home's row holds, whoever is asking. Only claims can call this.
pub spec fn saved_home(state: State, id: Str) -> Home? {
  stored = try state.homes.row(id)
  stored.read(private_rows.read_as(stored.owner))
}

pub fn home(state: State, viewer: Viewer, id: Str) -> Home? {
  claim if result is not none { identical(result, saved_home(state, id)) }

  read_home(viewer, try state.homes.get(id))
}
