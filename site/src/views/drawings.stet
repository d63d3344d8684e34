// The middle of the page: the site in the chosen layer, with its key.
import widgets/tabs
import ../picture/tints
import ../rules/grid { cell_count }
import ../state/painting
import ../state/studio
import ../state/viewing { Layer }
import ./arrows { Arrows }
import ./board { Board }
import ./map { Region, SiteMap }
import ./model { Model }
import ./model_controls { BrushRing, ModelControls }
import ./readout { Readout }
import ./section { Section }

pub view Drawings() {
  <main class="drawings">
    <div class="layers">
      <tabs.Tabs
        id="layers"
        aria-label="Layers"
        items={Layer.all}
        selected={viewing.layer}
        on.select={viewing.show(value)}
      >
        view label(layer) { {layer.label} }
      </tabs.Tabs>
      <Key/>
    </div>
    <tabs.Panel id="layers">
      <Board>
        if viewing.layer == :model {
          <Model detail={3}/>
          <BrushRing/>
        } else {
          <LayeredMap/>
        }
      </Board>
    </tabs.Panel>
    <Readout/>
    <div class="insets">
      <Section/>
      if viewing.layer == :model {
        <ModelControls/>
      } else {
        <button
          class="plain inset preview"
          aria-label="Open the model"
          on.click={viewing.show(:model)}
        >
          <Model detail={1}/>
        </button>
      }
    </div>
  </main>
}

view LayeredMap() {
  live shows_earthworks = viewing.layer == :earthworks
  live colors = if @shows_earthworks {
    tints.cut_and_fill(studio.design)
  } else {
    tints.landform(studio.design, studio.steep)
  }

  live under_brush =
    List.filled_by(cell_count, cell => painting.brush.covers(painting.cursor, cell))

  <SiteMap tints={@colors}>
    if @shows_earthworks { <Arrows/> } else { <Region name="steep" cells={studio.steep}/> }
    <Region name="brush" cells={@under_brush}/>
  </SiteMap>
}

view Key() {
  <ul class="key" class.tinted={viewing.layer == :model} aria-label="Key">
    if viewing.layer == :earthworks {
      <li class="cut">"Cut"</li>
      <li class="fill">"Fill"</li>
    } else {
      <li class="steep">"Too steep"</li>
    }
    <li class="locked">"Locked"</li>
    <li class="closed">"Closed"</li>
  </ul>
}
