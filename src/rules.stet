// The rules that the saved data has to follow, whichever mutation changes it. If one is broken,
// nothing is saved. They're written apart from access.stet, so that a slip in one is caught by the
// other, and state.tests breaks each of them on purpose.
//
// There's a section for each subject. Its `check_…_changes` says who may change what, and runs at
// every change. Any `check_…_rows` says how rows fit together. That also runs when a new release
// starts, so it covers rows that an earlier one or a backup has left.
//
// Every rule is checked as the server runs. One that's written with `keeps_rule` and `proved
// require` is also proved, so no mutation can break it. One that's written with `guard_rule` has a
// comment that says what's proved of it, and why that isn't more.
part of state

pub State is saved_state.Stored {
  keeps_members = true
  keeps_jobs = true
  staff_role = Role.registrar.rank()  // The lowest rank for an export that takes `Staff`.

  fn rules(before: State, after: State, edit tx: saved_state.Tx) {
    // A new table won't compile until it's listed here, as a reminder to give it rules.
    State {
      names: _,
      advisers: _,
      inviters: _,
      providers: _,
      courses: _,
      rulings: _,
      ranks: _,
      saved_lists: _,
      last_catalog_id: _,
    } = after

    post = before.post_of(tx.user_id, tx.role)
    check_people_changes(before, after, edit tx, post)
    check_catalog_changes(before, after, edit tx, post)
    check_ruling_changes(before, after, edit tx, post)
    check_order_changes(before, after, edit tx, post)
    check_list_changes(before, after, edit tx)

    // No mutation can trip the two guards in `check_order_rows`. This function and the next each
    // need a `proved require` of their own, or those in the sections aren't passed on to mutations.
    if not tx.skips_proof {
      proved require if before.has_sound_order() { after.has_sound_order() }
    }
  }

  fn invariants(before: State, after: State, edit checks: saved_state.Checks) {
    check_catalog_rows(before, after, edit checks)
    check_ruling_rows(before, after, edit checks)
    check_order_rows(before, after, edit checks)

    // The guards on twins and on the order miss nothing, at a change or at a start.
    proved require if before.has_no_twins() and checks.have_passed() { after.has_no_twins() }
    proved require if before.has_sound_order() and checks.have_passed() { after.has_no_ties() }
    proved require if before.has_sound_order() and checks.have_passed() {
      after.ranks_just_the_approved()
    }
  }
}

// ## People

fn check_people_changes(before: State, after: State, edit tx: saved_state.Tx, post: Post) {
  State { names, advisers, inviters, .. } = after

  only_own_name = names.all_changes(before.names, (id, _, _) => id == tx.user_id)
  kept_names =
    tx.keeps_rule("only a registrar names someone else", only_own_name or post is :registrar)
  proved require kept_names

  kept_appointments = tx.keeps_rule(
    "only a registrar gives an adviser their department",
    advisers.all_changes(before.advisers, (_, _, _) => post is :registrar),
  )
  proved require kept_appointments

  kept_inviters = tx.keeps_rule(
    "only a registrar sends or ends an invitation, and sends it as themselves",
    inviters.all_changes(
      before.inviters,
      (_, _, now) => post is :registrar and (now is none or now == tx.user_id),
    ),
  )
  proved require kept_inviters

  // The last two aren't proved, since they're about accounts. Stet's sign-in code changes those,
  // and the proofs don't follow it.
  tx.guard_rule(
    "an invitation keeps its sender until it's accepted or withdrawn",
    inviters.all_changes(
      before.inviters,
      (id, _, now) => now is not none or tx.members.get(id)?.invited != true,
    ),
  )

  // This reads every row, so it's kept to those who can demote or disable someone.
  tx.guard_rule(
    "whoever sent an invitation is still a registrar, and isn't disabled",
    post is not :registrar or inviters.all().values().all(id => is_active_registrar(tx, id)),
  )
}

fn is_active_registrar(tx: saved_state.Tx, user_id: Str) -> Bool {
  tx.members.get(user_id) is some(member)
    and member.role >= Role.registrar.rank()
    and not member.disabled
}

// ## The catalog

fn check_catalog_changes(before: State, after: State, edit tx: saved_state.Tx, post: Post) {
  kept_provider_rights = tx.keeps_rule(
    "only a registrar changes a provider, though an adviser may add a college",
    may_change_providers(before, after, post),
  )
  proved require kept_provider_rights

  kept_course_rights = tx.keeps_rule(
    "an adviser changes no other department's course, and no course moves",
    may_change_courses(before, after, post),
  )
  proved require kept_course_rights

  kept_named_courses = tx.keeps_rule(
    "a course that a ruling names stays, and only a registrar corrects it",
    keeps_named_courses(before, after, post),
  )
  proved require kept_named_courses

  kept_corrections = tx.keeps_rule(
    "a course that a ruling names never changes without a line in that ruling's history",
    records_corrections(before, after, tx),
  )
  proved require kept_corrections

  kept_true_lines = tx.keeps_rule(
    "a history gains only the corrections that were made to its ruling's courses",
    invents_no_corrections(before, after, tx),
  )
  proved require kept_true_lines
}

fn check_catalog_rows(before: State, after: State, edit checks: saved_state.Checks) {
  State { advisers, providers, courses, .. } = after

  kept_existing_providers = checks.keeps_rule(
    "each course and adviser has a provider that exists",
    courses.all_new_values(before.courses, course => course.provider_id, id => providers.has(id))
      and advisers.all_new_values(
        before.advisers,
        id => id,
        id => providers.get(id)?.kind == :department,
      )
      and providers.all_changes(
        before.providers,
        (id, _, now) => now is not none or not after.is_provider_in_use(id),
      ),
  )
  proved require kept_existing_providers
}

fn may_change_providers(before: State, after: State, post: Post) -> Bool {
  after.providers.all_changes(before.providers, (_, was, now) => match (was, now) {
    (none, some(added)) => post is :registrar or (post is :adviser(_) and added.kind is :college)
    (some(earlier), some(later)) => post is :registrar and later.kind == earlier.kind
    else => post is :registrar
  })
}

fn may_change_courses(before: State, after: State, post: Post) -> Bool {
  after.courses.all_changes(before.courses, (_, was, now) => {
    provider_id = was?.provider_id else now?.provider_id else return true
    if now is some(later) and later.provider_id != provider_id { return false }
    match post {
      :registrar => true
      :adviser(own_id) =>
        provider_id == own_id or before.providers.get(provider_id)?.kind == :college
      :visitor => false
    }
  })
}

fn keeps_named_courses(before: State, after: State, post: Post) -> Bool {
  after.courses.all_changes(before.courses, (id, was, now) => {
    was is none or not after.is_in_a_ruling(id) or (now is not none and post is :registrar)
  })
}

fn records_corrections(before: State, after: State, tx: saved_state.Tx) -> Bool {
  after.courses.all_changes(before.courses, (course_id, _, _) => {
    line = correction_line(before, after, tx, course_id) else return true
    before.rulings.all_with_key(it => it.course, course_id).keys().all(id => {
      after.rulings.get(id) is some(later) and new_lines(before.rulings.get(id), later).has(line)
    })
  })
}

fn invents_no_corrections(before: State, after: State, tx: saved_state.Tx) -> Bool {
  after.rulings.all_changes(before.rulings, (_, was, now) => {
    later = now else return true
    new_lines(was, later).all(line => {
      :correction(Correction { course_id, .. }) = line.act else return true
      later.names(course_id) and correction_line(before, after, tx, course_id) == line
    })
  })
}

// Returns the line that says how this change corrected the course, or none if it didn't.
fn correction_line(
  before: State,
  after: State,
  tx: saved_state.Tx,
  course_id: Int,
) -> HistoryLine? {
  (earlier, later) = (try before.courses.get(course_id), try after.courses.get(course_id))
  if earlier.details == later.details { return none }
  provider = before.provider_name(earlier.provider_id)
  correction = Correction { course_id, provider, was: earlier.details, now: later.details }
  HistoryLine { act: :correction(correction), user_id: tx.user_id, at: tx.now }
}

// ## Rulings

fn check_ruling_changes(before: State, after: State, edit tx: saved_state.Tx, post: Post) {
  kept_proposals = tx.keeps_rule(
    "only the department's adviser writes a ruling, which then waits for approval",
    may_write_proposals(before, after, post),
  )
  proved require kept_proposals

  kept_record = tx.keeps_rule(
    "a ruling is never deleted, and its history only grows",
    keeps_the_record(before, after),
  )
  proved require kept_record

  kept_statuses = tx.keeps_rule(
    "only a registrar decides on a ruling, and an approved one can only be ended or retired",
    may_change_statuses(before, after, post),
  )
  proved require kept_statuses
}

fn check_ruling_rows(before: State, after: State, edit checks: saved_state.Checks) {
  State { courses, rulings, .. } = after

  kept_existing_courses = checks.keeps_rule(
    "a ruling's courses exist, and its outside ones are a college's",
    rulings.all_new_values(
      before.rulings,
      ruling => (ruling.proposal.home_id, ruling.proposal.outside_ids),
      ((home_id, outside_ids)) => {
        courses.has(home_id) and outside_ids.all(id => after.is_outside_course(id))
      },
    ),
  )
  proved require kept_existing_courses

  kept_labs = checks.keeps_rule(
    "a ruling's lab is a course of its home course's department",
    rulings.all_new_values(
      before.rulings,
      ruling => (ruling.proposal.lab_id, ruling.proposal.home_id),
      ((lab_id, home_id)) => {
        lab = courses.get(lab_id else return true) else return false
        courses.get(home_id)?.provider_id == lab.provider_id
      },
    ),
  )
  proved require kept_labs

  kept_apart = checks.keeps_rule(
    "a ruling names each outside course once",
    rulings.all_new_values(
      before.rulings,
      ruling => ruling.proposal.outside_ids,
      ids => has_no_repeats(ids),
    ),
  )
  proved require kept_apart

  // It isn't proved that no mutation tries this, since that rests on rows which it doesn't change.
  // `State.invariants` proves that the guard misses no such pair.
  checks.guard_rule(
    "no two waiting or approved rulings have the same courses and a year in common",
    rulings.all_changes(before.rulings, (id, _, _) => is_without_twin(after, id))
      and (before.rulings.size() > 0 or are_all_without_twins(after)),
  )
}

fn may_write_proposals(before: State, after: State, post: Post) -> Bool {
  after.rulings.all_changes(before.rulings, (_, was, now) => {
    later = now else return true
    if was is some(earlier) {
      if earlier.proposal == later.proposal { return true }
      if is_only_ended(earlier, later) { return post is :registrar }
      if not advises_on(after, post, earlier.proposal) { return false }
    }

    advises_on(after, post, later.proposal) and later.status is :waiting
  })
}

fn advises_on(db: State, post: Post, proposal: Proposal) -> Bool {
  post is :adviser(department_id) and db.courses.get(proposal.home_id)?.provider_id == department_id
}

fn keeps_the_record(before: State, after: State) -> Bool {
  after.rulings.all_changes(before.rulings, (_, was, now) => {
    earlier = was else return true
    later = now else return false
    count = earlier.history.size
    later.history.size > count and later.history[..count] == earlier.history
  })
}

fn may_change_statuses(before: State, after: State, post: Post) -> Bool {
  after.rulings.all_changes(before.rulings, (_, was, now) => {
    (some(earlier), some(later)) = (was, now) else return true
    if is_only_corrected(earlier, later) { return true }
    match (earlier.status, later.status) {
      (:waiting, :approved | :sent_back) | (:approved, :retired) => post is :registrar
      (:approved, :approved) => post is :registrar and is_only_ended(earlier, later)
      (:waiting | :sent_back, :waiting | :withdrawn) => advises_on(after, post, earlier.proposal)
      else => false
    }
  })
}

fn is_only_corrected(earlier: RulingRow, later: RulingRow) -> Bool {
  later.status == earlier.status
    and later.proposal == earlier.proposal
    and new_lines(earlier, later).all(line => line.act is :correction(_))
}

// It has gained a last year or an earlier one, and a line with that year and a reason.
fn is_only_ended(earlier: RulingRow, later: RulingRow) -> Bool {
  (was, now) = (earlier.proposal.conditions, later.proposal.conditions)
  year = now.last_year else return false
  if was.last_year is some(last) and year >= last { return false }
  [line] = new_lines(earlier, later) else return false
  earlier.status is :approved
    and later.status is :approved
    and later.proposal == Proposal { ..earlier.proposal, conditions: now }
    and now.minimum == was.minimum
    and now.first_year == was.first_year
    and line.act is :step(:end)
    and line.last_year == year
    and not line.remark.is_blank()
}

fn new_lines(was: RulingRow?, now: RulingRow) -> List<HistoryLine> {
  now.history[min(was?.history.size else 0, now.history.size)..]
}

fn has_no_repeats(ids: [Int]) -> Bool {
  claim result == ids.all_distinct(id => id)

  Set.of(ids).size == ids.size
}

fn is_without_twin(db: State, id: Text) -> Bool {
  claim if result and db.standing_proposal(id) is some(proposal) { db.has_no_twin_of(id, proposal) }

  saved = db.rulings.get(id) else return true
  not saved.is_standing() or db.twin_of(id, saved.proposal) is none
}

// The proof about a start, where every row is new, needs this walk.
fn are_all_without_twins(db: State) -> Bool {
  claim if result { db.has_no_twins() }

  ids = db.rulings.all().keys()
  for done, id in ids {
    invariant every at in 0..done {
      if db.standing_proposal(ids[at]) is some(proposal) { db.has_no_twin_of(ids[at], proposal) }
    }

    if not is_without_twin(db, id) { return false }
  }

  true
}

// ## The order

fn check_order_changes(before: State, after: State, edit tx: saved_state.Tx, post: Post) {
  kept_order = tx.keeps_rule(
    "only a registrar changes the order",
    after.ranks.all_changes(before.ranks, (_, _, _) => post is :registrar),
  )
  proved require kept_order
}

fn check_order_rows(before: State, after: State, edit checks: saved_state.Checks) {
  State { rulings, ranks, .. } = after

  // These are guards, since a mutation only keeps them if the order was sound before it.
  // `State.rules` proves that much, and `State.invariants` that a start lets nothing else through.
  checks.guard_rule(
    "the order has just the approved rulings",
    rulings.all_changes(before.rulings, (id, _, _) => is_ranked_if_approved(after, id))
      and ranks.all_changes(before.ranks, (id, _, _) => is_ranked_if_approved(after, id)),
  )

  gives_no_rank = ranks.all_changes(before.ranks, (_, _, now) => now is none)
  checks.guard_rule("no two rulings share a rank", gives_no_rank or are_ranks_distinct(after))
}

fn is_ranked_if_approved(db: State, id: Text) -> Bool {
  db.ranks.has(id) == (db.rulings.get(id)?.status == :approved)
}

fn are_ranks_distinct(db: State) -> Bool {
  claim result == db.has_no_ties()

  var holders = Map<Int, Text>()
  rows = db.ranks.all().to_list()
  for at, (id, rank) in rows {
    invariant every held, holder in holders { db.ranks.row(holder) == held }
    invariant every done in 0..at { holders.get(rows[done].1) == rows[done].0 }

    if holders.get(rank) is some(holder) and holder != id {
      prove db.is_ranked(id) and db.ranks.row(id) == db.ranks.row(holder)
      return false
    }

    holders[rank] = id
  }

  true
}

// ## Saved lists

fn check_list_changes(before: State, after: State, edit tx: saved_state.Tx) {
  kept_lists = tx.keeps_rule(
    "only its owner saves or deletes a list",
    after.saved_lists.all_old_rows(before.saved_lists, list => list.owner == tx.user_id)
      and after.saved_lists.all_new_values(
        before.saved_lists,
        list => list.owner,
        id => id == tx.user_id,
      ),
  )
  proved require kept_lists
}
