// Who may see and do what. Queries and mutations ask here, and don't test the user themselves.
//
// A function whose name ends in `refusal` returns why someone may not do a thing, or none if they
// may. Queries ask it too, so the page offers only what the server would allow.
import calls
import server/backend { User }
import ../share/entries { ProviderKind }
import ./roles { Post }
import ./state { Course, State }

pub fn post(db: State, user: User) -> Post { db.post_of(user.id, user.role) }

pub fn post_or_visitor(db: State, user: User?) -> Post { post(db, user else return :visitor) }

pub fn check_is_registrar(db: State, user: User) {
  if post(db, user) is not :registrar { fail calls.forbidden("Only the registrar can do that.") }
}

pub fn enforce(refusal: Str?) {
  if refusal is some(reason) { fail calls.forbidden(reason) }
}

// ## The catalog

pub table new_provider_refusal(post: Post, kind: ProviderKind) -> Str? {
  :registrar  | _           => none
  :adviser(_) | :college    => none
  _           | :department => "Only the registrar can add a department."
  :visitor    | :college    => "Only advisers and the registrar can add a college."
}

pub fn course_refusal(db: State, by: Post, provider_id: Int) -> Str? {
  is_outside = db.providers.get(provider_id)?.kind == :college
  match by {
    :registrar => none
    :adviser(own_id) if is_outside or provider_id == own_id => none
    :adviser(_) => "You can only change outside courses and your own department's."
    :visitor => "Only advisers and the registrar can change the catalog."
  }
}

pub fn course_to_change(db: State, user: User, id: Int) -> Course {
  saved = db.courses.get(id) else fail calls.not_found("That course is no longer in the catalog.")
  enforce(course_refusal(db, post(db, user), saved.provider_id))
  saved
}
