// Who may look inside which private rows. A claim in main.stet keeps these the only ways in.
import server/http
import server/private_rows { Private }
import ./declaration { Declaration }
import ./state { State }

fn read_own<T: Copy + Owned>(caller: http.SignedIn<Text>, stored: Private<T>) -> T? {
  claim (result is not none) == (stored.owner == caller.id)

  stored.read(private_rows.read_as(caller.id))
}

pub fn own_declaration(state: State, caller: http.SignedIn<Text>, season_id: Str) -> Declaration? {
  read_own(caller, try state.declarations.get((season_id, caller.id)))
}
