// The catalog's departments and colleges, each of which leads to its courses.
import icons { Icon }
import ../../share/entries { ProviderKind }
import ../../src/providers { Directory }
import ./layout { Shell }

view CatalogScreen() at "/catalog" in Shell {
  live departments = await Server.providers.directory(:department)
  live colleges = await Server.providers.directory(:college)

  <title>"Catalog"</title>
  <header>
    <hgroup>
      <h1>"Catalog"</h1><p>"The courses that rulings can name, here and elsewhere."</p>
    </hgroup>
  </header>
  <div class="columns">
    <Providers
      heading="Our departments"
      kind={:department}
      icon={icons.landmark}
      directory={@departments}
    />
    <Providers
      heading="Outside colleges"
      kind={:college}
      icon={icons.school}
      directory={@colleges}
    />
  </div>
}

view Providers(heading: Str, kind: ProviderKind, icon: icons.Drawing, directory: Directory) {
  <section class="stack">
    <h2>{heading}</h2>
    if directory.entries.is_empty() { <p class="empty">"There are no {kind.name}s yet."</p> }
    <ul class="list">
      for entry in directory.entries key entry.provider.id {
        <li>
          <Icon name={icon} class="muted"/>
          <div><a href="/catalog/{entry.provider.id}">{entry.provider.name}</a></div>
          <span class="muted">{entry.course_count.with_noun("course", "courses")}</span>
        </li>
      }
    </ul>
    if directory.may_add {
      <form
        class="row"
        on.submit={
          _ = await Server.providers.add(kind, form)
          form.reset()
        }
      >
        <div>
          <input
            name="name"
            aria-label="New {kind.name}"
            placeholder="New {kind.name}"
            required
            autocomplete="off"
          />
        </div>
        <button>"Add {kind.name}"</button>
      </form>
    }
  </section>
}
