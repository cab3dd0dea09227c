// The catalog of departments and colleges.
import ../../src/providers
import ./layout { Shell }

view CatalogScreen() at "/catalog" in Shell {
  live everyone = await Server.providers.list()

  <h1>"Catalog"</h1>
  <ul class="list">
    for provider in @everyone { <li>{provider.name}</li> }
  </ul>
}
