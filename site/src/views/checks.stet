// The two things that a design has to get right: its slopes, and its balance of earth.
import widgets/toasts
import ../rules/earthworks { Totals }
import ../rules/plan { Plan }
import ../rules/schedule { is_balanced }
import ../state/hauling
import ../state/studio
import ./figures { cubic_meters }
import ./slider { Slider }

live steep_count = studio.steep.count(it => it)
live totals = Totals(studio.design, studio.compaction)

pub view SlopeCheck() {
  <section id="slopes">
    <header>
      <h2>"Slopes"</h2>
      if @steep_count == 0 {
        <span class="badge success">"None too steep"</span>
      } else {
        <span class="badge danger">"{@steep_count.with_noun("cell", "cells")} too steep"</span>
      }
    </header>
    <div class="setting">
      <Slider
        label="Steepest allowed"
        reading="1 in {studio.limit}"
        min="2"
        max="5"
        value={studio.limit}
        on.input={studio.set_limit(value)}
      />
      <button class="primary" disabled={@steep_count == 0} on.click={ease()}>"Ease slopes"</button>
    </div>
  </section>
}

fn ease() {
  studio.ease()
  if @steep_count > 0 {
    toasts.show(
      "Some slopes have no room to spread. Try unlocking or reopening the ground near them."
    )
  }
}

pub view EarthCheck() {
  <section id="earth">
    <header>
      <h2>"Earth"</h2>
      if hauling.current is some(plan) { <Verdict plan={plan}/> }
    </header>
    <dl class="ledger">
      <Entry name="dug" label="Dug" volume={@totals.cut}/>
      <Entry name="compacted" label="Compacts to" volume={@totals.compacted}/>
      <Entry name="needed" label="Fill needed" volume={@totals.fill}/>
      <Entry
        name="surplus"
        label="Surplus"
        volume={hauling.current?.surplus.sum() else @totals.surplus}
      />
      <Entry
        name="shortage"
        label="Shortage"
        volume={hauling.current?.shortage.sum() else @totals.shortage}
      />
    </dl>
    <div class="setting">
      <Slider
        label="Lost in compaction"
        reading="{studio.compaction}%"
        min="0"
        max="30"
        value={studio.compaction}
        on.input={studio.set_compaction(value)}
      />
      <button disabled={@totals.cut + @totals.fill == 0} on.click={balance()}>
        "Balance earth"
      </button>
    </div>
  </section>
}

fn balance() {
  before = studio.heights
  studio.balance()
  if studio.heights == before {
    toasts.show("The reshaped ground is as near to balance as its slopes and locks allow.")
  }
}

view Verdict(plan: Plan) {
  (surplus, shortage) = (plan.surplus.sum(), plan.shortage.sum())

  if surplus + shortage + plan.placed() == 0 {
    <span class="badge">"Nothing moved yet"</span>
  } else if is_balanced(plan) {
    <span class="badge success">"Balanced to within 1%"</span>
  } else if surplus > 0 and shortage > 0 {
    <span class="badge danger">"Cut off by closed ground"</span>
  } else {
    <span class="badge warning">
      if surplus > 0 { "Earth to spare" } else { "Not enough earth" }
    </span>
  }
}

view Entry(name: Literal, label: Str, volume: Int) {
  percent = 100.0 * F64(volume) / F64(max(max(@totals.cut, @totals.fill), 1))

  <div class={name}>
    <dt>{label}</dt>
    <dd class="bar" aria-hidden="true"><span style.width="{percent}%"></span></dd>
    <dd class="amount">{cubic_meters(volume)}</dd>
  </div>
}
