// A page for reshaping a mine site with only the earth that's on it. rules/ has what must be true,
// state/ what the planner has done, saving/ how the browser keeps that, picture/ the geometry of
// the drawings, and views/ the markup.
import widgets/shortcuts
import widgets/toasts
import ./state/solver { Solver, WorkerSolver }
import ./state/studio
import ./views/checks { EarthCheck, SlopeCheck }
import ./views/commands
import ./views/drawings { Drawings }
import ./views/hauls { Hauls }
import ./views/masthead { Masthead }
import ./views/toolbox { Toolbox }

with Solver = WorkerSolver {}

view Page() {
  var listener = shortcuts.Listener()

  <div
    class="studio"
    on.keydown={commands.run(@listener.press(event, commands.commands) else return)}
  >
    <Masthead/>
    <Toolbox/>
    <Drawings/>
    <aside class="report" aria-label="Report">
      // The keys end a drag on a slider if its site goes, so that it doesn't carry on in another.
      <SlopeCheck key={studio.site.id()}/>
      <EarthCheck key={studio.site.id()}/>
      <Hauls/>
    </aside>
    <toasts.ToastList/>
  </div>
}
