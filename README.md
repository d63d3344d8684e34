# Regrading a Spoil Heap

This page helps a planner reshape an old mine site, using only the earth that's already there. It shows which slopes are too steep, how much earth is spare or lacking, and where each load should go.

A **survey** gives the height of the ground as it is today, in cells of 10 m by 10 m. Your **design** is the ground as you want it. Where the design is lower there's **cut** to dig, and where it's higher there's **fill** to place. A **haul** takes earth from cut to fill.

The page runs in a browser, with no server. It's written in Stet, whose pages are experimental, and has only been tried in Chromium. To start it, run `stet run --watch` and go to the address that it prints.

## Regrading a site

1. Choose one of the three made-up sites, or press **Open survey** to bring in your own.
2. **Lock** any ground that must keep its height, and **Close** any that trucks must keep off.
3. Drag over the map to raise, lower, smooth or level the ground until nothing is red, or press **Ease slopes**.
4. Read the ledger under Earth. Earth shrinks as it's compacted, so you have to dig more than you fill. **Balance earth** makes up the difference.
5. Pick a haul from the list to trace it on the map. **Download CSV** gives you the list, and **Download design** the finished heights.

The **3D model** lets you turn the site, paint on it, or play the change from survey to design. **Open design** puts a file's heights back on a site. Your work is saved in the browser as you go, and Help lists the keys.

## An example

This survey is of a level field with a heap 5 m high and a pit 4 m deep. Save it as `heap.asc`.

```
ncols 9
nrows 5
xllcorner 305000
yllcorner 201000
cellsize 10
250 250 250 250 250 250 250 250 250
250 250 250 250 250 250 250 250 250
250 250 255 250 250 250 246 250 250
250 250 250 250 250 250 250 250 250
250 250 250 250 250 250 250 250 250
```

Choose it with **Open survey**, and the page says "18 cells too steep". Leave the sliders at 1 in 4 and 10%. Press **Ease slopes**, which leaves "None too steep", and then **Balance earth**. The ledger after each press is:

| | Ease slopes | Balance earth |
|-|-|-|
| Dug | 412 m³ | 434 m³ |
| Compacts to | 371 m³ | 391 m³ |
| Fill needed | 413 m³ | 391 m³ |
| Surplus | 0 m³ | 0 m³ |
| Shortage | 42 m³ | < 1 m³ |

The hauls are listed by the map's squares. The heap is in A1 and the pit in B1, so most of the earth stays in its own square.

| Squares | Volume | Distance |
|-|-|-|
| A1 to A1 | 231 m³ | 10 m |
| B1 to B1 | 154 m³ | 10 m |
| B1 to A1 | 5 m³ | 20 m |
| Shortage at A1 | < 1 m³ | |

## What's proved

These rules are proved of the calculations, in the files named.

- **Every unit dug is placed or is surplus, and every unit of fill has a source or is a shortage.** That holds at each cell, for the design's fill and its cut less compaction (`plan.stet`, `earthworks.stet`).
- **All of it is listed.** Each square's lines add up to what's dug and needed there, and each line has the volume that the plan gives it (`listing.stet`). The listed distances are only tested.
- **Hauls never cross closed ground.** Each route goes from neighbor to neighbor, and grouping hauls by square adds no route and loses no earth. Nothing is dug, placed or hauled off site (`plan.stet`, `schedule.stet`).
- **Locked cells never change height** under a brush, Ease slopes, Balance earth or Open design. Among those, only Unlock takes off a lock, and only Reopen a closure (`brush.stet`, `easing.stet`, `balancing.stet`, `overlay.stet`). The boundary and preserved ground keep their surveyed heights in every design (`design.stet`).
- **Easing leaves closed ground as it was,** and balancing can only move it back toward the survey (`easing.stet`, `balancing.stet`).
- **Easing never makes a safe slope too steep, or a steep one steeper.** Each patch that it moves has a cell that was too steep, and makes a steep cell in it or touching it safe (`easing.stet`, `room.stet`, `patches.stet`). Moving nothing would meet both rules, so finding the room is only tested.
- **An accepted survey keeps each cell's height, and which cells are off site.** A design on it can go 50 m above or below the midpoint of its lowest and highest cells, rounded down to a centimeter, and can never reach -9999 m, which means no data (`survey.stet`, `ascii_grid.stet`).
- **Once a design's file has been read, it's accepted just when it fits the site.** Each coordinate of its north-west corner must be at most 1 mm from the site's, and every cell in range, even one that's locked or off site. Each unlocked cell takes the height that the file gives it, and the count of changed cells is right. The survey, locks and closures don't change. Any design's heights, put on a fresh copy of its site, give the same height in every cell (`overlay.stet`).
- **A design that's rebuilt from its saved record has the same heights, locks and closures.** A change can't replace a record that differs from the one that the tab says it began with. When a tab takes in another's save of the made-up sites, it takes each site that the other changed, keeps its own work on the rest, and lists just the sites whose unsaved work that costs (`saved.stet`).
- **A new site gets a name that isn't in use** (`places.stet`), and removing a site erases only its own entry in the browser (`own_sites.stet`).

One more rule is checked on every run: **no other plan places more earth, or places as much with less volume times distance.** The minimum-cost flow solver isn't proved, but it's proved that a plan which passes a check of the solver's prices can't be beaten (`certificate.stet`, `matching.stet`). If the check or the solver fails, the page shows an error and no plan.

## What's only tested

What lies around those calculations is only tested, as are the other rules below:

- The tests cover all that the page shows, Escape, Undo and Redo, and giving each change to the right site.
- They cover the map's neighbors, edge and squares, the corners that trucks can't cut, which cells are too steep, what each tool does, and how much easing mends.
- They cover reading and writing files, including means, corners, which surveys are accepted, and the count of locked cells.
- They cover saving with two tabs, full storage and damage, finding the names in use, and giving each site its own entry.
- They check that the solver passes its check and agrees with Stet's graph library, on designs up to whole fenced sites, and that a faulty one gets the error.

That a design's file can't land on a site that took its own site's place has only been tried by hand.

## The rules in detail

### The ground

- The map is 48 by 32 cells. Heights are whole centimeters, and go from 0 to 100 m on a made-up site. Your own sites show their true heights.
- A cell is **off site** if any part of it has no data, or lies beyond the survey. It has no height and is drawn blank. No slope to it counts, no tool changes it or takes a height from it, and trucks treat it as closed.
- The **boundary** is the map's edge, and every cell that touches one that's off site, even at a corner. It's always locked, and so is **preserved ground**, which is woods, water, tracks and buildings. Woods, water and buildings are always closed too.
- Your own lock holds a cell at its current height. Trucks can drive over ground that's only locked.
- A brush or an opened design can reshape ground that's only closed. No truck can reach it, so its cut is surplus and its fill a shortage.

### Slopes

- A cell is too steep if the slope to any of its eight neighbors is over the limit. A diagonal counts as 14 m.
- In easing, ground gives way only where a slope is over the limit, or goes over it as the ground beside it slumps, so a bump on a finished design moves few cells. Where there's room, such a slope ends a little under the limit, which leaves some for balancing.
- Locked and closed ground can leave no room to make a cell safe, and the page says if any stay too steep. Where there's room for only some, the gentlest get it first, though another choice might make more of them safe. No cell that's left could be made safe without making another slope worse, so easing again moves nothing.
- **Easing takes no account of how much earth the site has.** It may call for a great deal of cut or fill to make a few cells safe, so look at the ledger afterward.

### Earth and hauls

- Easing and balancing follow the sliders, and together they finish each made-up site, unless your locks or closures leave no way to. Balance earth can need several presses where closed ground has been reshaped.
- Trucks step from a cell to any of its neighbors, and can't cut the corner of a closed one. Their distances are on the flat, and take no account of climbing.
- Hauls, surplus and shortage are volumes after compaction. They're exact to 0.01 m³ in the CSV, and rounded on the page.
- Hauls are found from cell to cell, and listed by 40 m squares, with the distance averaged by volume. Each line's arrow follows its busiest route, and tracing it shows them all.
- The page never shows hauls for an earlier design. While there's no plan, as during a stroke, the ledger has the surplus and shortage that the plan will.
- The table keeps the column and direction that you sort it by, through every change of design, slider or site, until you choose another or reload. The CSV keeps its own order.

### Strokes and Undo

- A swipe on the map paints and doesn't scroll, even where the map fills a phone's screen. A brush that's held off the map goes on working at its edge.
- A stroke that begins off site, or in the model's sky, paints from the first ground that it reaches, and Level takes that ground's height.
- Undo and Redo bring back a whole design, with the locks that it had. Easing or opening a design is one step, unless no cell moves.
- Undo keeps 100 steps. A change of site empties it, and so does another tab's change to the same site's ground.
- **Start again** asks first. Then it takes off your locks and closures and restores the survey, even on ground that you'd locked. Redo repeats that without asking.

### Files

Surveys and designs are ASCII grids (.asc), like the example. If a file breaks a rule, it's refused. The page says why, and nothing changes, not even Undo.

- The header gives `ncols`, `nrows`, `xllcorner` and `yllcorner` (or `xllcenter` and `yllcenter`), `cellsize`, and `NODATA_value`, which is -9999 if it's left out. They come once each, in any order and any case, and a corner can't be mixed with a center.
- Then come the heights in meters, row by row from the north, with none missing and none over. If `NODATA_value` is `nan`, in any case of letters, each `nan` is no data. In any other file `nan` is refused, and `-nan` always is.
- The cellsize is 1, 2, 5 or 10, and the grid covers at most 480 m west to east and 320 m north to south. Its north-west corner goes at the map's top left.
- Each 10 m cell takes the mean of its values, to the nearest centimeter. Half a centimeter rounds away from sea level.
- A file is UTF-8 or ASCII text of at most 20 MB, and its numbers are read to 18 decimal places. No value is over 1,000,000 m from sea level, and its north-west corner's coordinates are within 10¹² m of 0.
- A downloaded design is 48 by 32 at cellsize 10, with -9999 off site, and lies exactly over its survey. Opened as a survey or a design, it has the same heights at the same place.

### Your own sites

- A survey needs a cell inside its boundary, and its cells can't be more than 100 m apart in height. Its boundary must be between -9,800 m and 100,000 m high.
- A survey is refused if the browser has no room for it. Each takes about 40 KB of the 5 MB or so that a browser gives the page.
- Each survey is a new site, named after its file, with " (2)" or the first free number if that name is taken. A file with no name but its ending gives "Survey".
- Your sites are listed after the made-up ones, by the codes of their names' characters, so Zed comes before alpha.
- **Remove site** asks first, and can't be undone. Every tab that was showing the site goes to Blackrigg Bing, and says why. No change brings the site back or lands on another, even in a tab that missed the removal.

### Opening a design

- A design goes on the site that's showing, made up or your own, and is measured against that site's survey. It's refused if another site is showing by the time that it's been read.
- A design opens on any site with the same corner, and the made-up sites share one: their south-west corner is at 0, 0. The site always keeps its own corner.
- The file may be as small as one cell. Where any part of a cell has no data, or lies beyond the file, the design stays as it was. A cell that's off site stays so.
- The page says how many cells got a new height, and how many locked cells the file would have moved.
- The change is saved and shared as a stroke is. It adds no site, and leaves the sliders alone.

### Saving, and other tabs

- Each site keeps its own work, which the browser's tabs share. Opening a file or removing a site leaves the others' alone. A reload shows the site that any tab chose last. Earlier versions' saves still open.
- A tab that missed another's change to a site gives up its own, and says so. But the browser can't keep apart two saves that are milliseconds from each other, and one that's killed may lose the last minute's work.
- If the browser has no room for a change, it stays on the page, which warns you. An own site's warning can't be dismissed. The made-up sites' can, and it comes back with each refused change.
- The first change after there's room saves all of the tab's work, and keeps what other tabs have saved. Choosing or removing a site counts as a change. If another tab has changed one of those sites meanwhile, this tab gives up its work on that site alone, and says so until you dismiss the message.

### Damaged saves

- A damaged save costs only the sites whose work was in the damaged part, and the page names each one that it can. It can't notice damage that leaves a well-formed save, such as one digit changed for another.
- The made-up sites share a save. If that's cut short, or loses a stretch, it may have no trace of a site, and the page then says that other sites may have lost their work.
- A damaged made-up site goes back to its survey, and the next change moves the damaged text to the key `regrading.unread`. A damaged site of your own is left out of the list, and stays in the browser, with its name taken, until you discard it.

## The code

    stet test       # runs the tests, some of them in Chromium
    stet prove      # proves the claims
    stet release    # writes the site to site/dist

In site/src, rules/ has the rules and their proofs, state/ what the planner has done, saving/ how the browser keeps that, picture/ the drawings' geometry, and views/ the markup. A change goes from state/painting.stet through state/studio.stet to saving/saves.stet.

The page uses Stet's look, data table, dialogs, tabs, toasts, shortcuts, icons, undo and file button. It needs no list of uploads, since nothing is sent, and no tooltips or menus, since every control shows its name. A drag would pan in extra/zoomable, extra/panes wouldn't stack on a phone, and the graph library's solver gives no prices. The unsaved warning isn't a toast or a slot's notice, since it has to come back with each refused change and go when there's room.
