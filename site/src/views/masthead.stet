import icons { Icon }
import ../rules/sites { Site }
import ../state/studio

pub view Masthead() {
  <header class="masthead">
    <h1>"Regrading a Spoil Heap"</h1>
    <select aria-label="Site" value={studio.site} on.change={studio.open_site(value)}>
      for site in Site.all { <option value={site.name}>{site.title}</option> }
    </select>
    <p class="muted">{studio.site.story}</p>
    <div class="actions">
      <button class="ghost" disabled={not studio.history.can_undo()} on.click={studio.go_back()}>
        <Icon name={icons.undo_2}/>"Undo"
      </button>
      <button class="ghost" disabled={not studio.history.can_redo()} on.click={studio.go_forward()}>
        <Icon name={icons.redo_2}/>"Redo"
      </button>
    </div>
  </header>
}
