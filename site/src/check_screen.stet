// The first screen, where anyone ticks their courses and sees what they'd receive.
import browser { window }
import icons { Icon }
import widgets/toasts
import ../../src/account
import ../../src/courses
import ../../src/evaluation
import ./address
import ./course_picker { CoursePicker }
import ./guides { HowItWorks, OpeningTheBook }
import ./layout { Shell }
import ./result { Result }
import ./saved_screen { SaveDialog }

// The ticks, grades and years are in the address, so they last through a reload and can be sent to
// an adviser.
view CheckScreen(
  edit taken: List<Int> = [],
  edit grade: List<Text> = [],
  edit year: List<Text> = [],
) at "/" in Shell {
  live me = await Server.account.me()
  live catalog = await Server.courses.list(:college)
  live found = await Server.evaluation.check(
    address.taken_ids(@taken),
    marks: address.marks(@taken, @grade, @year),
  )

  <title>"Check your transfer credit"</title>
  <header>
    <hgroup>
      <h1>"What will your courses count for?"</h1>
      <p>
        "Tick what you've taken elsewhere. We apply the registrar's approved rulings, in order."
      </p>
    </hgroup>
    <ResultButtons taken={@taken} grades={@grade} years={@year} is_signed_in={@me is not none}/>
  </header>
  if @catalog.is_empty() and @me?.role == :registrar {
    <OpeningTheBook/>
  } else if @catalog.is_empty() {
    <p class="empty">
      "The book has no outside courses yet. Advisers and the registrar add them in the catalog."
    </p>
  } else {
    <div class="checker">
      <CoursePicker catalog={@catalog} taken={edit @taken} grades={edit @grade} years={edit @year}/>
      if @found.taken_count == 0 { <HowItWorks/> } else { <Result found={@found}/> }
    </div>
  }
}

// These are there from the start, or on a phone the first tick would push the list down.
view ResultButtons(taken: List<Int>, grades: List<Text>, years: List<Text>, is_signed_in: Bool) {
  var is_saving = false

  action copy_link() {
    skip if running

    if await Clipboard.write(window.location.href) {
      toasts.show("The link has been copied.", kind: :success)
    } else {
      toasts.show("This browser wouldn't copy it. Use the address bar instead.", kind: :error)
    }
  }

  <div class="row screen-only">
    <button disabled={taken.is_empty()} class="ghost" on.click={copy_link()}>
      <Icon name={icons.link}/>"Copy link"
    </button>
    <button disabled={taken.is_empty()} class="ghost" on.click={Window.print()}>
      <Icon name={icons.printer}/>"Print"
    </button>
    <button disabled={taken.is_empty()} on.click={@is_saving = true}>
      <Icon name={icons.bookmark}/>"Save"
    </button>
  </div>
  if @is_saving {
    <SaveDialog
      taken_ids={address.taken_ids(taken)}
      marks={address.marks(taken, grades, years)}
      is_signed_in={is_signed_in}
      on.close={@is_saving = false}
    />
  }
}
