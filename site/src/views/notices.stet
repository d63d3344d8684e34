// The news under the toolbar, which stays until it's dismissed or its cause has gone.
import ../saving/made_up_sites
import ../saving/own_sites
import ../state/studio
import ./questions { ask_to_remove }

pub view Notices() {
  if studio.notice is some(notice) {
    <p class="notice">
      <span role="alert">{notice}</span>
      <button class="small" on.click={studio.set_notice(none)}>"Dismiss"</button>
    </p>
  }
  <UnsavedWork/>
  <DamagedSaves/>
}

view UnsavedWork() {
  warning = "Your changes couldn't be saved on this device."

  if own_sites.has_unsaved { <p class="notice" role="alert">{warning}</p> }
  if made_up_sites.shows_warning {
    <p class="notice floating">
      <span role="alert">{warning}</span>
      <button class="small" on.click={made_up_sites.dismiss_warning()}>"Dismiss"</button>
    </p>
  }
}

view DamagedSaves() {
  if made_up_sites.loss is some(loss) { <p class="notice" role="alert">{loss.text()}</p> }
  for site in own_sites.damaged key site.id {
    <p class="notice">
      <span role="alert">"A site couldn't be read, so {site.name} is left out of the list."</span>
      <button class="small" aria-label="Discard {site.name}" on.click={await ask_to_remove(site)}>
        "Discard"
      </button>
    </p>
  }
}
