// The screens on which an adviser proposes a ruling, or revises one.
import editing { Draft }
import router
import widgets/combobox { MultiSelect, Option }
import ../../share/conditions { Conditions, Grade, Minimum }
import ../../share/entries { max_outside_courses, Proposal }
import ../../src/account
import ../../src/courses { Course }
import ../../src/proposals { Choices }
import ../../src/rulings { Equivalence }
import ./code_search
import ./equivalence { EquivalenceCards }
import ./layout { FormButtons, Shell }

const max_suggestions = 50
const lost_course = "A course that has left the catalog"
const pick_or_clear = "Pick this course from the list, or clear the text."

view ProposeScreen() at "/propose" in Shell {
  live me = await Server.account.profile()
  live choices = await Server.proposals.choices()
  var draft = Draft<Proposal>.blank()

  <title>"Propose a ruling"</title>
  <hgroup>
    <h1>"Propose a ruling for {@me.department}"</h1>
    <p>"It counts for visitors once the registrar has approved it."</p>
  </hgroup>
  <form
    class="card proposal"
    edits={edit @draft}
    key={1}
    on.submit={
      id = await Server.proposals.propose(form)
      router.push("/rulings/{id}")
    }
  >
    <ProposalFields draft={edit @draft} choices={@choices}/>
    <FormButtons accept="Send to the registrar" on.cancel={router.push("/rulings")}/>
  </form>
}

view ReviseScreen(id: Text) at "/rulings/{id}/revise" in Shell {
  live detail = await Server.rulings.detail(id)
  live choices = await Server.proposals.choices()
  live last_step = @detail.history.last_where(entry => entry.act is :step(_))
  var draft = Draft.of(@detail.ruling.proposal)

  <title>"Revise a ruling"</title>
  <h1>"Revise a ruling"</h1>
  <form
    class="card proposal"
    edits={edit @draft}
    key={id}
    on.submit={
      await Server.proposals.revise(id, form)
      router.push("/rulings/{id}")
    }
  >
    if @last_step is some(latest) and latest.act is :step(:send_back) {
      <p class="alert warning">"{latest.name} sent this back: {latest.remark}"</p>
    }
    <ProposalFields draft={edit @draft} choices={@choices}/>
    <FormButtons accept="Send to the registrar" on.cancel={router.push("/rulings/{id}")}/>
  </form>
}

view ProposalFields(edit draft: Draft<Proposal>, choices: Choices) {
  var search = ""
  live chosen_ids = @draft.outside_ids.filter_map(part => part.value())
  live outside = @chosen_ids.filter_map(id => with_id(choices.outside, id))
  live is_whole = 0 < @outside.size and @outside.size == @chosen_ids.size
  live lab_id = @draft.lab_id.value()
  live lab = with_id(choices.home, @lab_id)
  live lost_lab_id = if @lab is none { @lab_id } else { none }
  live index = code_search.course_index(choices.outside)
  live found = @index.matching(@search)

  fn choose(chosen: [Option]) {
    @draft.outside_ids.clear()
    for id in chosen.filter_map(it => it.value.to_int()) { @draft.outside_ids.push(Draft.of(id)) }
  }

  <div class="field">
    <label for="outside">"Outside courses"</label>
    // This input has no name, so the form only heeds its `form-problem` if it has `form-part` too.
    <MultiSelect
      id="outside"
      placeholder="Type a college, code or title"
      chosen={@chosen_ids.map(id => chosen_option(choices.outside, id))}
      options={@found[..min(@found.size, max_suggestions)].map(option)}
      form-part={edit @draft.outside_ids}
      form-problem={if not @search.is_blank() { pick_or_clear }}
      on.search={@search = value}
      on.change={choose(value)}
    />
    <small class="muted">
      "Choose one, or up to {max_outside_courses} that count only together. If a course is missing, add it to the "
      <a href="/catalog" target="_blank">"catalog"</a>
      "."
    </small>
  </div>
  <div class="field">
    <div class="home-fields">
      <div>
        <label>
          "Home course"
          <select value={edit @draft.home_id} required>
            <option value="">"Choose one"</option>
            <CourseOptions courses={choices.home}/>
          </select>
        </label>
      </div>
      <div>
        <label>
          "Lab"
          <select value={edit @draft.lab_id}>
            <option value="">"None"</option>
            if @lost_lab_id is some(id) { <option value={id}>{lost_course}</option> }
            <CourseOptions courses={choices.home}/>
          </select>
        </label>
      </div>
    </div>
    <small class="muted">
      "A lab is optional. It's one more course that comes with the home course."
    </small>
  </div>
  <ConditionFields draft={edit @draft.conditions}/>
  if with_id(choices.home, @draft.home_id.value()) is some(home)
      and @is_whole
      and @lost_lab_id is none
      and @lab?.id != home.id
      and @draft.conditions.value() is some(conditions) {
    <div class="preview">
      <EquivalenceCards
        equivalence={Equivalence { outside: @outside, home, lab: @lab, conditions }}
      />
    </div>
  }
  <div>
    <label>
      "Reasons"
      <textarea
        value={edit @draft.rationale}
        placeholder="What did you compare? Only staff can read this."
      ></textarea>
    </label>
  </div>
}

view CourseOptions(courses: List<Course>) {
  for course in courses {
    <option value={course.id}>"{course.details.code} {course.details.title}"</option>
  }
}

view ConditionFields(edit draft: Draft<Conditions>) {
  <div class="field" form-part={edit @draft}>
    <div class="condition-fields">
      <div>
        <label>
          "Minimum grade"
          <select value={edit @draft.minimum}>
            <option value="">"None"</option>
            for grade in Grade.all if Minimum.of(grade) is not none {
              <option value={grade.name}>{grade.label}</option>
            }
          </select>
        </label>
      </div>
      <div>
        <label>"First year" <input inputmode="numeric" value={edit @draft.first_year}/></label>
      </div>
      <div>
        <label>"Last year" <input inputmode="numeric" value={edit @draft.last_year}/></label>
      </div>
    </div>
    <small class="muted">
      "These are optional, and hold for each outside course. With a minimum, a P doesn't count."
    </small>
  </div>
}

fn with_id(catalog: [Course], id: Int?) -> Course? {
  catalog.first_where(course => course.id == id)
}

// A removed course isn't dropped unasked, since what's left would be an easier ruling.
fn chosen_option(catalog: [Course], id: Int) -> Option {
  course = with_id(catalog, id) else return Option { value: "{id}", label: lost_course }
  option(course)
}

fn option(course: Course) -> Option {
  Option {
    value: "{course.id}",
    label: "{course.details.code} {course.details.title} ({course.provider})",
  }
}
