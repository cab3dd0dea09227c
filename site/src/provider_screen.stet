// One department's or college's courses.
import calls
import icons { Icon }
import router
import extra/data_table { DataTable }
import widgets/dialog
import widgets/menus
import ../../src/courses { ListedCourse }
import ../../src/providers { Provider }
import ./catalog_forms { CorrectCourseDialog, NewCourseDialog, PasteDialog, RenameDialog }
import ./code_search
import ./layout { Shell }

type OpenDialog = closed | adding | pasting | correcting(course_id: Int)

view ProviderScreen(id: Int) at "/catalog/{id}" in Shell {
  live offering = await Server.courses.offering(id)
  live provider = @offering.provider
  live columns = [
    data_table.column("row.course.details.code", "Code", width: 160, also_shows: ["spellings"]),
    data_table.column("row.course.details.title", "Title", cell_class: "wrap"),
    data_table.column("row.course.details.credits", "Credits", width: 110),
    data_table.actions_column("Actions"),
  ]
  live listing = code_search.table(
    @offering.courses,
    @columns,
    row_of: listed => listed,
    courses_of: listed => [listed.course],
    id_of: listed => "{listed.course.id}",
  )
  var open = OpenDialog.closed

  <title>{@provider.name}</title>
  <header>
    <hgroup>
      <h1>{@provider.name}</h1>
      <p>
        if @provider.kind is :college { "An outside college" } else { "One of our departments" }
      </p>
    </hgroup>
    <div class="row">
      if @offering.may_manage { <ProviderButtons provider={@provider}/> }
      if @offering.may_add {
        <button on.click={@open = :pasting}>"Paste several"</button>
        <button class="primary" on.click={@open = :adding}>
          <Icon name={icons.plus}/>"Add a course"
        </button>
      }
    </div>
  </header>
  <DataTable table={@listing.table} label="Courses" empty="No courses have been listed yet.">
    view cell(it, field) {
      listed = it.row
      match field {
        "row.course.details.code" => <b class="code">{listed.course.details.code}</b>
        "actions" => if listed.may_change {
          <CourseMenu listed={listed} on.correct={@open = :correcting(listed.course.id)}/>
        }
        else => "{@listing.table.cell_text(it, field)}"
      }
    }
  </DataTable>
  if @open is :adding {
    <NewCourseDialog provider={@provider} on.close={@open = :closed}/>
  }
  if @open is :pasting {
    <PasteDialog provider={@provider} on.close={@open = :closed}/>
  }
  if @offering.courses.first_where(it => @open == :correcting(it.course.id)) is some(listed) {
    <CorrectCourseDialog course={listed.course} on.close={@open = :closed}/>
  }
}

view ProviderButtons(provider: Provider) {
  live decision = calls.deciding_on(provider)
  var is_renaming = false

  action remove() {
    skip if running

    if await dialog.confirm("Remove {provider.name}?", accept: "Remove it", is_destructive: true) {
      await Server.providers.remove(@decision.seen)
      router.replace("/catalog")
    }
  }

  <button class="ghost" on.click={@is_renaming = true}>"Rename"</button>
  <button class="ghost" on.click={remove()}>"Remove {provider.kind.name}"</button>
  if @is_renaming {
    <RenameDialog provider={provider} on.close={@is_renaming = false}/>
  }
}

view CourseMenu(listed: ListedCourse, on.correct) {
  live code = listed.course.details.code
  live decision = calls.deciding_on(listed.course)

  action remove() {
    skip if running

    if await dialog.confirm("Remove {@code}?", accept: "Remove it", is_destructive: true) {
      await Server.courses.remove(@decision.seen)
    }
  }

  <menus.Menu class="ghost icon small" aria-label="Change {@code}">
    view label() { <Icon name={icons.ellipsis}/> }
    <menus.MenuItem on.click={on.correct()}>"Correct"</menus.MenuItem>
    if listed.may_remove {
      <menus.MenuItem on.click={remove()}>"Remove"</menus.MenuItem>
    }
  </menus.Menu>
}
