import ./picture/tints
import ./rules/sites { Site }
import ./state/studio
import ./views/map { Region, SiteMap }

view Page() {
  <div class="studio">
    <header class="masthead">
      <h1>"Regrading a Spoil Heap"</h1>
      <select aria-label="Site" value={studio.site} on.change={studio.open_site(value)}>
        for site in Site.all { <option value={site.name}>{site.title}</option> }
      </select>
      <p class="muted">{studio.site.story}</p>
    </header>
    <main class="drawings">
      <div class="board">
        <SiteMap tints={tints.landform(studio.design, studio.steep)}>
          <Region name="steep" cells={studio.steep}/>
        </SiteMap>
      </div>
    </main>
  </div>
}
