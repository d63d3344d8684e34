import widgets/shortcuts
import widgets/toasts
import ./picture/tints
import ./rules/grid { cell_count }
import ./state/painting
import ./state/studio
import ./views/board { Board }
import ./views/checks { EarthCheck, SlopeCheck }
import ./views/commands
import ./views/map { Region, SiteMap }
import ./views/masthead { Masthead }
import ./views/readout { Readout }
import ./views/toolbox { Toolbox }

view Page() {
  var listener = shortcuts.Listener()

  <div
    class="studio"
    on.keydown={commands.run(@listener.press(event, commands.commands) else return)}
  >
    <Masthead/>
    <Toolbox/>
    <main class="drawings">
      <Board>
        <SiteMap tints={tints.landform(studio.design, studio.steep)}>
          <Region name="steep" cells={studio.steep}/>
          <Region
            name="brush"
            cells={List.filled_by(cell_count, cell => painting.brush.covers(painting.cursor, cell))}
          />
        </SiteMap>
      </Board>
      <Readout/>
    </main>
    <aside class="report" aria-label="Report">
      <SlopeCheck/>
      <EarthCheck/>
    </aside>
    <toasts.ToastList/>
  </div>
}
