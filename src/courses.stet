// The catalog's courses. A department's are home courses, and a college's are outside ones.
import calls { Edit, Seen }
import fields
import extra/text_order
import server/backend { Tx, User }
import ../share/entries { CourseCode, CourseDetails, CourseTitle, ProviderKind }
import ../share/lifecycle { Correction }
import ../share/spelling
import ./access
import ./course_sheet
import ./providers
import ./state { CourseRow, State }

pub data Course { key id: Int, provider_id: Int, provider: Text, details: CourseDetails }

pub Course is fields.Fields

pub data ListedCourse { course: Course, may_change: Bool, may_remove: Bool }

pub ListedCourse is fields.Fields

// One provider's page of the catalog. To manage it is to rename or remove the provider itself.
pub data Offering {
  provider: providers.Provider,
  courses: List<ListedCourse>,
  may_add: Bool,
  may_manage: Bool,
}

export query list(db: State, kind: ProviderKind) -> List<Course> by anyone { of_kind(db, kind) }

export query offering(user: User?, db: State, provider_id: Int) -> Offering by anyone {
  post = access.post_or_visitor(db, user)
  Offering {
    provider: providers.find(db, provider_id),
    courses: taught_by(db, provider_id).map(course => {
      may_change = access.course_refusal(db, post, provider_id, course.id) is none
      ListedCourse {
        course,
        may_change,
        may_remove: may_change and not db.is_in_a_ruling(course.id),
      }
    }),
    may_add: access.new_course_refusal(db, post, provider_id) is none,
    may_manage: access.registrar_refusal(post) is none,
  }
}

export mutation add(user: User, edit db: State, provider_id: Int, details: CourseDetails) -> Int {
  check_may_add(db, user, provider_id)
  insert(edit db, provider_id, details)
}

// Adds every row or none, and returns how many there were.
export mutation add_pasted(user: User, edit db: State, provider_id: Int, pasted: Text) -> Int {
  check_may_add(db, user, provider_id)
  rows = course_sheet.parse(pasted)
  for details in rows {
    // The only courses that differ are new ones of this provider's.
    invariant every id: Int {
      identical(db.courses.row(id), (old db).courses.row(id))
        or ((old db).courses.row(id) is none and db.courses.row(id)?.provider_id == provider_id)
    }

    _ = insert(edit db, provider_id, details)
  }

  rows.size
}

export mutation correct(
  user: User,
  edit db: State,
  edit tx: Tx,
  id: Int,
  change: Edit<CourseDetails>,
) -> CourseDetails {
  // If the course changes, each ruling that names it gains one line. Nothing else happens to any.
  claim identical(db.ranks, (old db).ranks)
  claim if succeeds {
    is_changed = db.courses.row(id)?.details != (old db).courses.row(id)?.details
    every ruling_id: Text {
      match ((old db).rulings.row(ruling_id), db.rulings.row(ruling_id)) {
        (some(earlier), some(later)) => later.proposal == earlier.proposal
          and later.status == earlier.status
          and later.history.size - earlier.history.size
            == if is_changed and earlier.names(id) { 1 } else { 0 }
        (earlier, later) => earlier is none and later is none
      }
    }
  }

  saved = access.course_to_change(db, user, id)
  details = vetted(db, id, saved.provider_id, change.over(saved.details))
  if details == saved.details { return details }
  db.courses.put(id, CourseRow { ..saved, details })
  provider = db.provider_name(saved.provider_id)
  db.record_correction(Correction { course_id: id, provider, was: saved.details, now: details }, tx)
  details
}

export mutation remove(user: User, edit db: State, seen: Seen<Course>) {
  id = seen.value.id
  _ = access.course_to_change(db, user, id)
  seen.check_unchanged(shown(db, id))
  if db.is_in_a_ruling(id) {
    fail calls.invalid("A ruling names this course, so it has to stay in the catalog.")
  }

  db.courses.remove(id)
}

// This is for an id that's known to be in the catalog, such as one from a saved row.
pub fn shown(db: State, id: Int) -> Course {
  CourseRow { provider_id, details } = db.courses.get(id) else panic("the course is in the catalog")
  Course { id, provider_id, provider: db.provider_name(provider_id), details }
}

// Returns all the home courses, or all the outside ones, by provider and then by code.
pub fn of_kind(db: State, kind: ProviderKind) -> List<Course> {
  providers.of_kind(db, kind).flat_map(provider => taught_by(db, provider.id))
}

pub fn taught_by(db: State, provider_id: Int) -> List<Course> {
  var found =
    db.courses.all_with_key(it => it.provider, provider_id).keys().map(id => shown(db, id))
  text_order.sort_by(edit found, course => course.details.code)
  found
}

fn check_may_add(db: State, user: User, provider_id: Int) {
  access.enforce(access.new_course_refusal(db, access.post(db, user), provider_id))
  _ = providers.find(db, provider_id)
}

fn insert(edit db: State, provider_id: Int, details: CourseDetails) -> Int {
  id = db.new_catalog_id()
  db.courses.insert(id, CourseRow { provider_id, details: vetted(db, id, provider_id, details) })

  id
}

// Returns the details as they should be saved, and refuses a code that the provider already uses.
fn vetted(db: State, id: Int, provider_id: Int, typed: CourseDetails) -> CourseDetails {
  code = CourseCode.of(spelling.capitals(spelling.tidy(typed.code)))
    else fail calls.invalid("Enter a code.")
  title = CourseTitle.of(spelling.tidy(typed.title)) else fail calls.invalid("Enter a title.")
  holder = db.courses.find(it => it.code, (provider_id, spelling.code_key(code)))
  if holder is some((other_id, other)) and other_id != id {
    fail calls.invalid("{other.details.code} is already listed, as {other.details.title}.")
  }

  CourseDetails { code, title, credits: typed.credits }
}
