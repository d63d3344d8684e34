import widgets/dialog
import widgets/shortcuts
import ./commands { commands }

pub view Brief() {
  <ol>
    <li>
      <strong>"Make it safe. "</strong>
      "Drag over the site to reshape it until nothing is red, or press Ease slopes."
    </li>
    <li>
      <strong>"Use what's here. "</strong>
      "No earth comes in or goes out, so dig enough to supply your fill, and no more."
    </li>
    <li>
      <strong>"Keep hauls short. "</strong>
      "Each load is routed round closed ground, and listed by its map squares."
    </li>
  </ol>
}

pub view Help(on.close) {
  <dialog.Dialog aria-label="How it works" on.close={on.close()}>
    <h2 tabindex="-1" autofocus>"How it works"</h2>
    <Brief/>
    <p>
      "A cell is 10 m across, a map square is 40 m, and contours are 2 m apart. The model and the section exaggerate heights. Hauls are measured after compaction."
    </p>
    <p>
      "Open survey takes an ASCII grid (.asc) of up to 480 m by 320 m, with a cellsize of 1, 2, 5 or 10. Ground with no data is off site. Download design writes the same kind of file."
    </p>
    <p>
      "Open design puts such a file's heights on the site that's showing, and measures them against its survey. The file's north-west corner must be within 1 mm of the site's. Locked cells, and those that it has no data for, stay as they are."
    </p>
    <p>"When the site has the focus, the arrow keys move the brush and Space paints."</p>
    <details>
      <summary>"More keys"</summary>
      <shortcuts.Sheet commands={commands}/>
    </details>
    <footer><button class="primary" on.click={on.close()}>"Back to the site"</button></footer>
  </dialog.Dialog>
}
