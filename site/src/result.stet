// A visitor's result. The server has worked all of it out, and this only puts it into words.
import ../../src/book { Numbered }
import ../../src/evaluation { Assumption, Evaluation, PassedOver, Received, Unused, WhyUnused }
import ../../src/near_misses { NearMiss, NearMisses }
import ../../src/rulings { Equivalence }
import ./equivalence { EquivalenceCards, EquivalenceLine }
import ./words

pub view Result(found: Evaluation) {
  <div class="result">
    <dl class="totals" aria-live="polite" aria-atomic="true">
      <div><dt>"Credits"</dt><dd>"{found.credits}"</dd></div>
      <div><dt>"Courses received"</dt><dd>"{found.received.size}"</dd></div>
      <div>
        <dt>"Your courses used"</dt>
        <dd>"{found.taken_count - found.unused.size} of {found.taken_count}"</dd>
      </div>
    </dl>
    <Awards awards={found.awards} received={found.received} assumptions={found.assumptions}/>
    if not found.unused.is_empty() { <UnusedCourses unused={found.unused}/> }
    if not (found.near_misses.begun.is_empty() and found.near_misses.single.is_empty()) {
      <OneCourseAway misses={found.near_misses}/>
    }
    if not found.passed_over.is_empty() { <PassedOverRulings passed_over={found.passed_over}/> }
    <small class="muted">
      "This goes by today's rulings, and isn't an official award of credit."
    </small>
  </div>
}

view Awards(awards: List<Numbered>, received: List<Received>, assumptions: List<Assumption>) {
  <section id="awards">
    <h2>"You would receive"</h2>
    if awards.is_empty() {
      <p class="muted">"Nothing yet. These courses don't complete any approved ruling."</p>
    }
    <ul class="rulings">
      for award in awards {
        <li>
          <small class="muted">"Ruling {award.number} · {award.equivalence.home.provider}"</small>
          lab = received.first_where(it => it.course.id == award.equivalence.lab?.id)
          if lab is some(earlier) and earlier.ruling_number != award.number {
            <EquivalenceCards equivalence={Equivalence { ..award.equivalence, lab: none }}/>
            <p class="why">
              "Ruling {earlier.ruling_number} already gives you the lab, {earlier.course.details.code}, so it counts once."
            </p>
          } else {
            <EquivalenceCards equivalence={award.equivalence}/>
          }
          for course in award.equivalence.outside {
            assumed = assumptions.first_where(it => it.course_id == course.id) else continue
            <p class="assumed">
              "Assumes {words.outside_code(award.equivalence, course)}: {words.conditions(assumed.conditions)}."
            </p>
          }
        </li>
      }
    </ul>
  </section>
}

view UnusedCourses(unused: List<Unused>) {
  <section id="unused">
    <h2>"Not used"</h2>
    <ul class="list">
      for left in unused key left.course.id {
        <li>
          <div>
            <span>
              <b class="code">{left.course.details.code}</b>" {left.course.details.title}"
            </span>
            <small>{left.course.provider}</small>
          </div>
          <span class="why">{why_unused(left.why)}</span>
        </li>
      }
    </ul>
  </section>
}

fn why_unused(why: WhyUnused) -> Text {
  match why {
    :failed => "A failed course earns no credit."
    :no_ruling => "No approved ruling covers it."
    :not_accepted(rulings) => rulings.map(requirement).join(" ")
    :passed_over => "Its ruling was passed over for a higher one."
    :needs_partner => "It counts only together with other courses."
  }
}

fn requirement(ruling: Numbered) -> Text {
  "Ruling {ruling.number} requires: {words.conditions(ruling.equivalence.conditions)}."
}

view OneCourseAway(misses: NearMisses) {
  <section id="near-misses">
    <h2>"One course away"</h2>
    <ul class="rulings">
      for miss in misses.begun key miss.ruling.id {
        <li>
          <p class="outlook">
            <span>{outlook(miss)}</span>
            <span
              class="badge"
              class.success={miss.credit_change > 0}
              class.warning={miss.credit_change < 0}
            >
              {credit_change(miss.credit_change)}
            </span>
          </p>
          if miss.depends_on_grade {
            <p class="why">
              "This assumes the lowest grade that the ruling accepts. A better one may give a different result."
            </p>
          }
          <EquivalenceCards equivalence={miss.ruling.equivalence} missing_id={miss.missing.id}/>
        </li>
      }
    </ul>
    if not misses.single.is_empty() {
      <details>
        <summary>
          "Rulings for a single course that you haven't taken ({misses.single.size})"
        </summary>
        <p class="muted">
          "A higher ruling may spend the course first. Tick it to see what you would gain or lose."
        </p>
        <ul class="list">
          for ruling in misses.single {
            <li><EquivalenceLine equivalence={ruling.equivalence}/></li>
          }
        </ul>
      </details>
    }
  </section>
}

fn outlook(miss: NearMiss) -> Text {
  course = "{miss.missing.details.code} at {miss.missing.provider}"
  missing = words.with_conditions(course, miss.ruling.equivalence.conditions)
  verb = if miss.is_retake { "Retake" } else { "Take" }
  homes = words.home_courses(miss.ruling.equivalence)
  gain = words.codes(if miss.would_gain_lab { homes } else { homes[..1] }, " and ")
  loss = if miss.would_lose.is_empty() {
    ""
  } else {
    " You would no longer receive {words.codes(miss.would_lose, " or ")}."
  }

  if miss.would_earn_home { return "{verb} {missing} to receive {gain}.{loss}" }
  "Even with {missing}, a higher ruling would spend one of these courses first.{loss}"
}

fn credit_change(change: Int) -> Text {
  if change == 0 { return "Same total" }
  "{if change > 0 { "+" } else { "−" }}{words.credits(change.abs())}"
}

view PassedOverRulings(passed_over: List<PassedOver>) {
  <section id="passed-over">
    <h2>"Passed over"</h2>
    <ul class="list">
      for passed in passed_over key passed.ruling.id {
        <li>
          <EquivalenceLine equivalence={passed.ruling.equivalence}/>
          <span class="why">{why_passed_over(passed)}</span>
        </li>
      }
    </ul>
  </section>
}

fn why_passed_over(passed: PassedOver) -> Text {
  Numbered { number, equivalence: winner, .. } = passed.winner
  spent = passed.ruling.equivalence.outside.filter(course => winner.outside.has(course))
  if spent.is_empty() {
    return "Ruling {number} already gives you {passed.ruling.equivalence.home.details.code}."
  }

  "Ruling {number} already spends {words.codes(spent, " and ")}."
}
