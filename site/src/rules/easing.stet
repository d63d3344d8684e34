// Lets steep ground slump, as loose earth would, until it's within the limit wherever there's room.
import ./design { Design }
import ./grid { Cell, neighbors }
import ./patches { drop_useless_patches, spreads_from_mended }
import ./room { Room }
import ./slopes { Limit, allowed_drop, drop_between }
import ./slump { slump_toward }

pub fn ease(edit design: Design, limit: Limit) {
  claim every cell, was in old design.plots {
    if was.is_locked or was.is_closed { design.plots[cell] == was }
  }

  claim every cell, was in old design.plots { design.plots[cell].is_reshaped_from(was) }

  // No safe slope is made too steep, and no steep one steeper.
  claim every a: Cell {
    every b in neighbors[a] {
      drop_between(design.plots[a], design.plots[b])
        <= max(allowed_drop(a, b, limit), drop_between(old design.plots[a], old design.plots[b]))
    }
  }

  // Each patch of cells that move has one that was too steep, and makes that or a neighbor safe.
  claim spreads_from_mended((old design).plots, design.heights(), limit)

  // 1. Choose the steep cells that there's room to make safe. That leaves terms for every slope,
  // which can all be met without moving held ground.
  room = Room(design.plots, limit)

  // 2. Let the ground slump. That leaves heights which look natural, but may miss the terms.
  slumped = slump_toward(room.terms)

  // 3. Fit those into the room. That leaves heights which meet the terms, and so spoil no slope.
  fitted = room.fit(slumped)
  proof room.terms.spoil_no_slope(fitted)

  // 4. Put back each patch that moved without mending a cell. That leaves the new design.
  design.reshape(drop_useless_patches(room.terms, fitted))
}
