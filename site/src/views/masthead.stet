import browser
import icons { Icon }
import uploads
import widgets/dialog
import ../rules/ascii_grid
import ../rules/places { OwnKey }
import ../rules/sites { Site }
import ../state/drawer
import ../state/opening
import ../state/shelf
import ../state/studio
import ./help { Help }

const unsaved = "Your changes couldn't be saved on this device."

pub view Masthead() {
  var shows_help = false

  <header class="masthead">
    <h1>"Regrading a Spoil Heap"</h1>
    <select
      aria-label="Site"
      value={studio.site.id()}
      on.change={studio.open_site(studio.find_site(value) else return)}
    >
      for site in Site.all { <option value={site.name}>{site.title}</option> }
      for own in shelf.listed key own.id { <option value={own.id}>{own.name}</option> }
    </select>
    <uploads.FileButton
      class="ghost"
      accept=".asc,.txt"
      multiple={false}
      on.files={for file in value { opening.open_survey(file) }}
    >
      <Icon name={icons.folder_open}/>"Open survey"
    </uploads.FileButton>
    match studio.site {
      :made_up(site) => <p class="muted">{site.story}</p>
      :own(own, _) => <button class="ghost" on.click={await ask_to_remove(own)}>
        "Remove site"
      </button>
    }
    <div class="actions">
      <button class="ghost" disabled={not studio.history.can_undo()} on.click={studio.go_back()}>
        <Icon name={icons.undo_2}/>"Undo"
      </button>
      <button class="ghost" disabled={not studio.history.can_redo()} on.click={studio.go_forward()}>
        <Icon name={icons.redo_2}/>"Redo"
      </button>
      <button class="ghost" on.click={await ask_to_start_again()}>"Start again"</button>
      <button class="ghost" on.click={download_design()}>
        <Icon name={icons.download}/>"Download design"
      </button>
      // The key drops a choice of file that's under way if its site goes.
      <uploads.FileButton
        key={studio.site.id()}
        class="ghost"
        accept=".asc,.txt"
        multiple={false}
        on.files={for file in value { opening.open_design(file, studio.site) }}
      >
        "Open design"
      </uploads.FileButton>
      <button class="ghost" on.click={@shows_help = true}>"Help"</button>
    </div>
    <Notices/>
  </header>
  <dialog.ConfirmDialog/>
  if @shows_help { <Help on.close={@shows_help = false}/> }
}

view Notices() {
  if studio.notice is some(notice) {
    <p class="notice">
      <span role="alert">{notice}</span>
      <button class="small" on.click={studio.set_notice(none)}>"Dismiss"</button>
    </p>
  }
  if shelf.has_unsaved { <p class="notice" role="alert">{unsaved}</p> }
  if drawer.shows_warning {
    <p class="notice floating">
      <span role="alert">{unsaved}</span>
      <button class="small" on.click={drawer.dismiss_warning()}>"Dismiss"</button>
    </p>
  }
  if drawer.loss is some(loss) { <p class="notice" role="alert">{loss.text()}</p> }
  for site in shelf.damaged key site.id {
    <p class="notice">
      <span role="alert">"A site couldn't be read, so {site.name} is left out of the list."</span>
      <button class="small" aria-label="Discard {site.name}" on.click={await ask_to_remove(site)}>
        "Discard"
      </button>
    </p>
  }
}

fn ask_to_start_again() {
  detail = "This takes off your locks and closures, and puts the ground back as it was surveyed."
  site = studio.site
  is_sure = await dialog.confirm(
    "Start {site.title()} again?",
    detail: detail,
    accept: "Clear my work",
    is_destructive: true,
  )

  // Another tab may have removed the site while the question was open.
  if is_sure and studio.site == site { studio.start_again() }
}

fn ask_to_remove(site: OwnKey) {
  if await dialog.confirm(
    "Remove {site.name}?",
    detail: "This takes its survey and your work on it out of this browser. It can't be undone.",
    accept: "Remove it",
    is_destructive: true,
  ) {
    studio.remove_site(site)
  }
}

fn download_design() {
  site = studio.site
  text = ascii_grid.write(studio.design, site.datum(), site.corner())
  Files.download(File([text], "{site.file_name()}-design.asc"))
}
