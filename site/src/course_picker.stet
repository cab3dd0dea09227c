// The outside courses, by college, each with a box to tick, and then a grade and a year to give.
import ../../share/conditions { Grade, Mark, Year }
import ../../share/entries { max_taken }
import ../../src/courses { Course }
import ./address
import ./code_search

// A catalog may have thousands of courses, so they're drawn this many at a time.
const batch_size = 200

pub view CoursePicker(
  catalog: List<Course>,
  edit taken: List<Int>,
  edit grades: List<Text>,
  edit years: List<Text>,
) {
  var search = ""
  var is_showing_ticked = false
  var drawn_count = batch_size
  live counted = address.taken_ids(@taken)
  live marks = address.marks(@counted, @grades, @years)
  live ticked = catalog.filter(course => @counted.has(course.id))
  live index = code_search.course_index(if @is_showing_ticked { @ticked } else { catalog })
  live shown = @index.matching(@search)

  fn set_ticked(id: Int, is_ticked: Bool) {
    @taken = @ticked.map(course => course.id).filter(other => other != id)
    if is_ticked { @taken.push(id) }
    set_mark(id, Mark {})
  }

  // This also drops whatever the address has for a course that isn't ticked.
  fn set_mark(id: Int, mark: Mark) {
    var changed: Map<Int, Mark> = copy @marks
    changed[id] = mark
    @grades = address.grade_entries(changed)
    @years = address.year_entries(changed)
  }

  <div class="picker screen-only">
    <div class="tools">
      <input
        type="search"
        aria-label="Find a course"
        placeholder="Find a college, code or title"
        value={edit @search}
      />
      <div class="row">
        <div class="segmented">
          <button aria-pressed={not @is_showing_ticked} on.click={@is_showing_ticked = false}>
            "All"
          </button>
          <button
            aria-pressed={@is_showing_ticked}
            on.click={
              @is_showing_ticked = true
              @search = ""
            }
          >
            "Ticked ({@ticked.size})"
          </button>
        </div>
        if not @ticked.is_empty() {
          <button
            class="ghost small end"
            on.click={
              @taken = []
              @grades = []
              @years = []
              @is_showing_ticked = false
            }
          >
            "Untick all"
          </button>
        }
      </div>
      if @ticked.size >= max_taken { <small>"You can tick up to {max_taken} courses."</small> }
    </div>
    <div class="choices">
      if @shown.is_empty() {
        <p class="muted">
          "No course matches. If yours isn't listed, ask its department's adviser here to look at it."
        </p>
      }
      for college, courses in by_college(@shown[..min(@shown.size, @drawn_count)]) key college {
        <div role="group" aria-label={college}>
          <h2>{college}</h2>
          for course in courses {
            is_ticked = @counted.has(course.id)
            <label>
              <input
                type="checkbox"
                checked={is_ticked}
                disabled={not is_ticked and @ticked.size >= max_taken}
                on.change={set_ticked(course.id, checked)}
              />
              <b class="code">"{course.details.code} "</b>
              <span>{course.details.title}</span>
            </label>
            if is_ticked {
              <MarkFields
                course={course}
                mark={@marks.get(course.id) else Mark {}}
                on.give={set_mark(course.id, value)}
              />
            }
          }
        </div>
      }
      if @shown.size > @drawn_count {
        <p><button on.click={@drawn_count += batch_size}>"Show more"</button></p>
      }
    </div>
  </div>
}

// The address keeps these, so the page mustn't also put back what was typed.
view MarkFields(course: Course, mark: Mark, on.give: Mark) {
  live name = "{course.details.code} at {course.provider}"

  // A half-typed year counts as blank, and stays in the field only if that's tied to a var.
  var year = mark.year
  task follow_address {
    restart on mark.year

    @year = mark.year
  }

  <div class="mark" data-never-store="">
    <select
      aria-label="Grade in {@name}"
      value={mark.grade}
      on.change={on.give(Mark { ..mark, grade: value })}
    >
      <option value="">"Grade"</option>
      for grade in Grade.all { <option value={grade.name}>{grade.label}</option> }
    </select>
    <input
      aria-label="Year of {@name}"
      placeholder="Year"
      inputmode="numeric"
      autocomplete="off"
      value={edit @year}
      on.input={on.give(Mark { ..mark, year: @year })}
    />
  </div>
}

fn by_college(courses: [Course]) -> Map<Text, List<Course>> {
  var groups = Map<Text, List<Course>>()
  for course in courses { groups.get_or_insert(course.provider, []).push(course) }
  groups
}
