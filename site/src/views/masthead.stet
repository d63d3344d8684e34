// The page's title and toolbar.
import browser
import icons { Icon }
import uploads
import widgets/dialog
import ../rules/ascii_grid
import ../rules/sites { Site }
import ../saving/own_sites
import ../saving/saves
import ../state/opening
import ../state/studio
import ./help { Help }
import ./notices { Notices }
import ./questions { ask_to_remove, ask_to_start_again }

pub view Masthead() {
  var shows_help = false

  <header class="masthead">
    <h1>"Regrading a Spoil Heap"</h1>
    <select
      aria-label="Site"
      value={studio.site.id()}
      on.change={studio.open_site(saves.find_site(value) else return)}
    >
      for site in Site.all { <option value={site.name}>{site.title}</option> }
      for own in own_sites.listed key own.id { <option value={own.id}>{own.name}</option> }
    </select>
    <uploads.FileButton
      class="ghost"
      accept=".asc,.txt"
      multiple={false}
      on.files={for file in value { opening.open_survey(file) }}
    >
      <Icon name={icons.folder_open}/>"Open survey"
    </uploads.FileButton>
    match studio.site {
      :made_up(site) => <p class="muted">{site.story}</p>
      :own(own, _) => <button class="ghost" on.click={await ask_to_remove(own)}>
        "Remove site"
      </button>
    }
    <div class="actions">
      <button class="ghost" disabled={not studio.history.can_undo()} on.click={studio.go_back()}>
        <Icon name={icons.undo_2}/>"Undo"
      </button>
      <button class="ghost" disabled={not studio.history.can_redo()} on.click={studio.go_forward()}>
        <Icon name={icons.redo_2}/>"Redo"
      </button>
      <button class="ghost" on.click={await ask_to_start_again()}>"Start again"</button>
      <button class="ghost" on.click={download_design()}>
        <Icon name={icons.download}/>"Download design"
      </button>
      // The key drops a choice of file that's under way if its site goes.
      <uploads.FileButton
        key={studio.site.id()}
        class="ghost"
        accept=".asc,.txt"
        multiple={false}
        on.files={for file in value { opening.open_design(file, studio.site) }}
      >
        "Open design"
      </uploads.FileButton>
      <button class="ghost" on.click={@shows_help = true}>"Help"</button>
    </div>
    <Notices/>
  </header>
  <dialog.ConfirmDialog/>
  if @shows_help { <Help on.close={@shows_help = false}/> }
}

fn download_design() {
  site = studio.site
  text = ascii_grid.write(studio.design, site.datum(), site.corner())
  Files.download(File([text], "{site.file_name()}-design.asc"))
}
