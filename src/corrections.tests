// What a correction to a course leaves in the history of the rulings that name it.
import calls { Edit, Seen }
import tasks
import test_tabs { css, open_tab }
import server/scenarios { kill, start, wait }
import ../share/entries { CourseDetails, Credits, Proposal }
import ../share/lifecycle { Act, Correction }
import ./courses
import ./decisions
import ./fixtures/accounts { invited }
import ./fixtures/campus { Campus, add_course }
import ./fixtures/tabs { link_to, received, ticking, totals }
import ./main { play }
import ./providers
import ./rulings

with scenarios, test_tabs

// Returns each correction in a ruling's history, as an adviser reads it, without its time.
fn Campus.corrections(self, ruling_id: Str) -> List<Text> {
  tab = @mia.open_tab("/rulings/{ruling_id}")
  lines = tab.texts(css(".history .correction :is(b, p)"))
  tab.close()
  lines
}

test "a correction goes in the history of each ruling that names the course, and of no other" {
  play(() => {
    (campus, (rae, _)) = (Campus(), invited("rae", :registrar))
    calculus = CourseDetails { code: "MATH 101", title: "Calculus I", credits: 4 }
    limits = CourseDetails { code: "MAT 140", title: "Limits", credits: 3 }
    math_101 = rae.send(Server.courses.add(campus.math, calculus))
    math_102 = add_course(rae, campus.math, "MATH 102", "Calculus II", 4)
    mat_140 = rae.send(Server.courses.add(campus.harbor, limits))
    mat_150 = add_course(rae, campus.harbor, "MAT 150", "Series", 3)
    ids = [
      campus.enact([mat_140], math_101),
      campus.propose([mat_150], math_101),
      campus.enact([mat_140], math_102),
    ]
    rae.send(Server.decisions.retire(Seen.of(campus.ruling(ids[2])), "Outdated"))

    advanced = CourseDetails { ..calculus, code: "MATH 400", credits: 12 }
    _ = rae.send(Server.courses.correct(math_101, Edit.of(calculus, advanced)))
    of_home: List<Text> = [
      "Course corrected by rae",
      "MATH 101 (Mathematics)",
      "Code: from MATH 101 to MATH 400",
      "Credits: from 4 to 12",
    ]
    expect ids.map(id => campus.corrections(id)) == [of_home, of_home, []]
    expect ids.map(id => campus.ruling(id).status) == [:approved, :waiting, :retired]

    visitor = open_tab(link_to([mat_140]), browser: "visitor")
    expect received(visitor) == ["MATH 400"]
    expect totals(visitor)[0] == "12"
    for address in [link_to([mat_140]), "/book", "/rulings/{ids[0]}"] {
      visitor.visit(address)
      expect not ["rae", "corrected", "MATH 101"].any(secret => visitor.screen().contains(secret))
    }

    retitled = CourseDetails { ..limits, title: "Limits and Continuity" }
    _ = rae.send(Server.courses.correct(mat_140, Edit.of(limits, retitled)))
    of_outside: List<Text> = [
      "Course corrected by rae",
      "MAT 140 (Harbor College)",
      "Title: from “Limits” to “Limits and Continuity”",
    ]
    expect ids.map(id => campus.corrections(id)) == [of_home + of_outside, of_home, of_outside]

    _ = rae.send(Server.courses.correct(mat_140, Edit.of(retitled, retitled)))
    clash = Edit.of(retitled, CourseDetails { ..retitled, code: "MAT 150" })
    expect rae.send(Server.courses.correct(mat_140, clash)) fails e
      and e.message == "MAT 150 is already listed, as Series."
    kill()
    start([])
    expect ids.map(id => campus.corrections(id)) == [of_home + of_outside, of_home, of_outside]
  })
}

test "once a ruling names a course, only the registrar corrects it, and nobody removes it" {
  play(() => {
    campus = Campus()
    named = campus.ruling(campus.propose([campus.a], campus.math_1)).equivalence
    for course in [named.home, named.outside[0]] {
      expect not campus.mia.send(Server.courses.offering(course.provider_id)).courses[0].may_change
      correcting = Server.courses.correct(course.id, Edit.of(course.details, course.details))
      expect campus.mia.send(correcting) fails e and e.message.contains("only the registrar")
      _ = campus.registrar.send(correcting)
      expect campus.registrar.send(Server.courses.remove(Seen.of(course))) fails e
        and e.message == "A ruling names this course, so it has to stay in the catalog."
    }
  })
}

test "a ruling's lab stays in the catalog, and a correction to it goes in the history" {
  play(() => {
    campus = Campus()
    lab = campus.add_lab()
    id = campus.enact([campus.a], campus.math_1, lab_id: lab)
    listed = campus.course(lab)
    correcting = Server.courses.correct(lab, Edit.of(listed.details, CourseDetails {
      ..listed.details,
      credits: 2,
    }))

    expect campus.registrar.send(Server.courses.remove(Seen.of(listed))) fails e
      and e.message == "A ruling names this course, so it has to stay in the catalog."
    expect campus.mia.send(Server.courses.remove(Seen.of(listed))) fails e and e.kind is :forbidden
    expect campus.mia.send(correcting) fails e and e.kind is :forbidden

    _ = campus.registrar.send(correcting)
    expect campus.mia.open_tab("/rulings/{id}").texts(css(".history :is(b, p)")) == [
      "Proposed by mia",
      "Approved by Registrar",
      "Course corrected by Registrar",
      "MATH 1L (Mathematics)",
      "Credits: from 1 to 2",
    ]
  })
}

test "a result follows a correction to the lab's credits" {
  play(() => {
    campus = Campus()
    lab = campus.add_lab()
    campus.enact([campus.a], campus.math_1, lab_id: lab)
    details = campus.course(lab).details
    change = Edit.of(details, CourseDetails { ..details, credits: 2 })
    _ = campus.registrar.send(Server.courses.correct(lab, change))
    expect totals(ticking([campus.a])) == ["5", "2", "1 of 1"]
  })
}

fn recredit(details: CourseDetails, credits: Credits) -> Edit<CourseDetails> {
  Edit.of(details, CourseDetails { ..details, credits })
}

test "a correction isn't a step, so the list's order and the reason for sending back stay" {
  play(() => {
    campus = Campus()
    older = campus.ruling(campus.propose([campus.a], campus.math_1))
    campus.registrar.send(Server.decisions.send_back(Seen.of(older), "It's only half."))
    wait(1m)
    newer = campus.ruling(campus.propose([campus.b], campus.math_2))
    campus.registrar.send(Server.decisions.send_back(Seen.of(newer), "No"))
    wait(1m)
    _ = campus.registrar.send(
      Server.courses.correct(campus.a, recredit(older.equivalence.outside[0].details, 1))
    )

    tab = campus.mia.open_tab("/rulings?status=sent_back")
    expect tab.texts(css("tbody a")) == ["HC B → MATH 2", "HC A → MATH 1"]
    tab.click("HC A → MATH 1")
    expect tab.texts(css(".history b"))
      == ["Proposed by mia", "Sent back by Registrar", "Course corrected by Registrar"]
    times = tab.texts(css(".history small"))
    expect times[0] == times[1] and times[1] != times[2]
    tab.click("Revise")
    expect tab.is_visible("Registrar sent this back: It's only half.")
  })
}

test "renaming a provider adds no line, and nor does retyping a course in another way" {
  play(() => {
    campus = Campus()
    approved = campus.ruling(campus.enact([campus.a], campus.math_1))
    history = campus.mia.send(Server.rulings.detail(approved.id)).history
    _ = campus.registrar.send(Server.providers.rename(campus.math, Edit.of("Mathematics", "Maths")))
    _ = campus.registrar.send(
      Server.providers.rename(campus.harbor, Edit.of("Harbor College", "Port College"))
    )

    saved = approved.equivalence.home.details
    retyped = CourseDetails { ..saved, code: " math  1", title: "Precalculus " }
    _ = campus.registrar.send(Server.courses.correct(campus.math_1, Edit.of(saved, retyped)))
    expect campus.mia.send(Server.rulings.detail(approved.id)).history == history
  })
}

test "a line still reads the same once its course and college have left the catalog" {
  play(() => {
    campus = Campus()
    pine = campus.registrar.send(Server.providers.add(:college, "Pine College"))
    dropped = add_course(campus.mia, pine, "PC A", "Limits", 3)
    waiting = campus.ruling(campus.propose([dropped], campus.math_1))
    course = waiting.equivalence.outside[0]
    _ = campus.registrar.send(Server.courses.correct(dropped, recredit(course.details, 4)))

    revised = Proposal { ..waiting.proposal, outside_ids: [campus.a] }
    campus.revise(waiting.id, revised)
    offering = campus.mia.send(Server.courses.offering(pine))
    campus.mia.send(Server.courses.remove(Seen.of(offering.courses[0].course)))
    campus.registrar.send(Server.providers.remove(Seen.of(offering.provider)))
    expect campus.corrections(waiting.id)
      == ["Course corrected by Registrar", "PC A (Pine College)", "Credits: from 3 to 4"]
  })
}

test "if two corrections and an approval cross, the history has just those that were made" {
  play(() => {
    campus = Campus()
    read = campus.ruling(campus.propose([campus.a], campus.math_1))
    simulate(only: [], () => {
      are_made = tasks.map_index(3, i => {
        change = recredit(read.equivalence.home.details, if i == 0 { 11 } else { 12 })
        reply = if i == 2 {
          campus.registrar.post_call(Server.decisions.approve(Seen.of(read), none))
        } else {
          campus.registrar.post_call(Server.courses.correct(campus.math_1, change))
        }

        reply.status() == 200
      })

      detail = campus.mia.send(Server.rulings.detail(read.id))
      (was, now) = (read.equivalence.home.details, detail.ruling.equivalence.home.details)
      made: Act =
        :correction(Correction { course_id: campus.math_1, provider: "Mathematics", was, now })
      expected: List<Act> = if are_made[2] { [:step(:approve), made] } else { [made] }
      expect are_made[0] != are_made[1] and now.credits == if are_made[0] { 11 } else { 12 }
      expect detail.history[1..].map(line => line.act) == expected
    })
  })
}
