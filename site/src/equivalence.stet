// How a ruling is drawn on every screen: its outside courses, an arrow, its home course and any
// lab and conditions.
import icons { Icon }
import ../../src/courses { Course }
import ../../src/rulings { Equivalence }
import ./words

// `missing_id` is the course that the visitor lacks. She has to take it, or else retake it if the
// ruling doesn't accept her grade or year.
pub view EquivalenceCards(equivalence: Equivalence, missing_id: Int? = none) {
  <div class="equivalence">
    <div class="outside">
      for at, course in equivalence.outside {
        if at > 0 { <Plus/> }
        <CourseCard course={course} note={course.provider} is_missing={course.id == missing_id}/>
      }
    </div>
    <span class="arrow" role="img" aria-label="counts as"><Icon name={icons.arrow_right}/></span>
    <div class="homes">
      for at, course in words.home_courses(equivalence) {
        if at > 0 { <Plus/> }
        <CourseCard course={course} note={words.credits(course.details.credits)} is_home={true}/>
      }
    </div>
    <ConditionsLine text={words.conditions(equivalence.conditions)}/>
  </div>
}

view Plus() {
  <span class="plus" role="img" aria-label="together with"><Icon name={icons.plus}/></span>
}

view CourseCard(course: Course, note: Str, is_home: Bool = false, is_missing: Bool = false) {
  <div class="course" class.home={is_home} class.missing={is_missing}>
    <b class="code">{course.details.code}</b>
    <small>{note}</small>
    <span class="course-title">{course.details.title}</span>
  </div>
}

// The same in brief, for a list.
pub view EquivalenceLine(equivalence: Equivalence) {
  <Captioned
    caption="{words.colleges(equivalence)} · {words.home_titles(equivalence)}"
    conditions={words.conditions(equivalence.conditions)}
  >
    <b class="formula">{words.formula(equivalence)}</b>
  </Captioned>
}

// Codes in a list or a table, with a caption and any conditions below them.
pub view Captioned(caption: Str, conditions: Str = "", children: view()) {
  <div class="two-lines">
    children()
    <small>{caption}</small>
    <ConditionsLine text={conditions}/>
  </div>
}

view ConditionsLine(text: Str) {
  if not text.is_empty() { <span class="conditions">{text}</span> }
}
