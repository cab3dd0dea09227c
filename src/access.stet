// Who may see and do what. Queries and mutations ask here, and don't test the user themselves.
//
// A function whose name ends in `refusal` returns why someone may not do a thing, or none if they
// may. Queries ask it too, so the page offers only what the server would allow.
import calls
import server/backend { User }
import ../share/entries { ProviderKind }
import ./roles { Post }
import ./state { State }

pub fn post(db: State, user: User) -> Post { db.post_of(user.id, user.role) }

pub fn enforce(refusal: Str?) {
  if refusal is some(reason) { fail calls.forbidden(reason) }
}

// ## The catalog

pub table new_provider_refusal(post: Post, kind: ProviderKind) -> Str? {
  :registrar  | _           => none
  :adviser(_) | :college    => none
  _           | :department => "Only the registrar can add a department."
  :visitor    | :college    => "Only advisers and the registrar can add a college."
}
