// What a correction to a course leaves in the history of the rulings that name it.
import calls { Edit, Seen }
import test_tabs { css, open_tab }
import server/scenarios { kill, start }
import ../share/entries { CourseDetails }
import ./campus { Campus, add_course }
import ./courses
import ./decisions
import ./main { play }
import ./people { invited }

with scenarios, test_tabs

// Returns each correction in a ruling's history, as an adviser reads it, without its time.
fn Campus.corrections(self, ruling_id: Str) -> List<Text> {
  tab = @mia.open_tab("/rulings/{ruling_id}")
  lines = tab.texts(css(".history .correction :is(b, p)"))
  tab.close()
  lines
}

test "a correction goes in the history of each ruling that names the course, and of no other" {
  play(() => {
    (campus, (rae, _)) = (Campus(), invited("rae", :registrar))
    calculus = CourseDetails { code: "MATH 101", title: "Calculus I", credits: 4 }
    limits = CourseDetails { code: "MAT 140", title: "Limits", credits: 3 }
    math_101 = rae.send(Server.courses.add(campus.math, calculus))
    math_102 = add_course(rae, campus.math, "MATH 102", "Calculus II", 4)
    mat_140 = rae.send(Server.courses.add(campus.harbor, limits))
    mat_150 = add_course(rae, campus.harbor, "MAT 150", "Series", 3)
    ids = [
      campus.enact([mat_140], math_101),
      campus.propose([mat_150], math_101),
      campus.enact([mat_140], math_102),
    ]
    rae.send(Server.decisions.retire(Seen.of(campus.ruling(ids[2])), "Outdated"))

    advanced = CourseDetails { ..calculus, code: "MATH 400", credits: 12 }
    _ = rae.send(Server.courses.correct(math_101, Edit.of(calculus, advanced)))
    of_home: List<Text> = [
      "Course corrected by rae",
      "MATH 101 (Mathematics)",
      "Code: from MATH 101 to MATH 400",
      "Credits: from 4 to 12",
    ]
    expect ids.map(id => campus.corrections(id)) == [of_home, of_home, []]
    expect ids.map(id => campus.ruling(id).status) == [:approved, :waiting, :retired]

    visitor = open_tab("/?taken={mat_140}", browser: "visitor")
    expect visitor.texts(css("#awards .home .code")) == ["MATH 400"]
    expect visitor.texts(css(".totals dd"))[0] == "12"
    for address in ["/?taken={mat_140}", "/book", "/rulings/{ids[0]}"] {
      visitor.visit(address)
      expect not ["rae", "corrected", "MATH 101"].any(secret => visitor.screen().contains(secret))
    }

    retitled = CourseDetails { ..limits, title: "Limits and Continuity" }
    _ = rae.send(Server.courses.correct(mat_140, Edit.of(limits, retitled)))
    of_outside: List<Text> = [
      "Course corrected by rae",
      "MAT 140 (Harbor College)",
      "Title: from “Limits” to “Limits and Continuity”",
    ]
    expect ids.map(id => campus.corrections(id)) == [of_home + of_outside, of_home, of_outside]

    _ = rae.send(Server.courses.correct(mat_140, Edit.of(retitled, retitled)))
    clash = Edit.of(retitled, CourseDetails { ..retitled, code: "MAT 150" })
    expect rae.send(Server.courses.correct(mat_140, clash)) fails e
      and e.message == "MAT 150 is already listed, as Series."
    kill()
    start([])
    expect ids.map(id => campus.corrections(id)) == [of_home + of_outside, of_home, of_outside]
  })
}
