// Facts that follow from the promises, whatever code keeps them. None of this is ever run.
import ../book { Numbered }
import ../credit { Transcript }
import ../evaluation { Unused }
import ../state { State }
import ./promises

// ## What she receives

// By induction on the first `count` awards.
pub proof fn nothing_is_received_twice(db: State, awards: [Numbered], count: Int) {
  require 0 <= count <= awards.size and promises.are_all_apart(awards)
  require every award in awards { promises.shows_ruling(db, award) }

  spec given = range_list(0, count).flat_map(at => promises.brought_by(awards, at))
  claim promises.are_once_each(db, awards[..count], given)

  if count > 0 {
    nothing_is_received_twice(db, awards, count - 1)
    prove not promises.gives(awards[..count - 1], awards[count - 1].equivalence.home.id)
  }
}

pub proof fn shown_credits_add_up(db: State, awards: [Numbered]) {
  require every award in awards { promises.shows_ruling(db, award) }

  claim promises.received(awards).sum(it => it.course.details.credits) == promises.total(db, awards)
}

pub proof fn no_credit_is_wasted(
  db: State,
  taken: Transcript,
  awards: [Numbered],
  unused: [Unused],
) {
  require promises.are_unused(db, taken, awards, unused)

  claim if promises.are_awards(db, taken, awards) {
    promises.wastes_no_credit(db, taken, awards, unused)
  }
}

// In a book with no labs, a ruling excludes just those that share its home course or an outside
// one, and she receives just the awards' home courses and their credits.
pub proof fn without_labs_only_home_courses_count(db: State, awards: [Numbered]) {
  require every id: Text { promises.approved(db, id)?.lab_id is none }
  require every award in awards { promises.shows_ruling(db, award) }

  claim every one_id: Text {
    every other_id: Text {
      if promises.approved(db, one_id) is some(one)
          and promises.approved(db, other_id) is some(other) {
        promises.excludes(db, one_id, other_id)
          == (one.home_id == other.home_id
            or any id in one.outside_ids { other.outside_ids.has(id) })
      }
    }
  }

  claim every id: Int {
    promises.gives(awards, id) == any award in awards { award.equivalence.home.id == id }
  }

  claim promises.received(awards).map(it => it.course)
    == awards.map(award => award.equivalence.home)
  claim promises.total(db, awards) == awards.sum(award => award.equivalence.home.details.credits)
}

// ## Two results for the same courses

// She completes the same rulings in both states, and they block each other alike.
pub spec fn are_alike(one: State, other: State, taken: Transcript) -> Bool {
  identical(one.ranks, other.ranks) and every id: Text {
    promises.is_complete(one, taken, id) == promises.is_complete(other, taken, id)
      and every lower: Text {
        promises.excludes(one, id, lower) == promises.excludes(other, id, lower)
      }
  }
}

// Then she's awarded the same rulings in both, by induction on the first `count` awards.
pub proof fn same_awards(
  one: State,
  other: State,
  taken: Transcript,
  first: [Numbered],
  second: [Numbered],
  count: Int,
) {
  require promises.are_awards(one, taken, first) and promises.are_awards(other, taken, second)
  require are_alike(one, other, taken) and one.has_sound_order()

  claim first.size == second.size or count <= min(first.size, second.size)
  claim every at in 0..count { first.get(at)?.id == second.get(at)?.id }

  if count > 0 { same_awards(one, other, taken, first, second, count - 1) }
}
