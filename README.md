# Regrading a Spoil Heap

Paint a new landscape over an old mine, using only the earth that's already there. The page shows which slopes are too steep, how much earth is spare or lacking after compaction, and where each load should go.

It's written in Stet, whose pages are experimental, and has only been tried in Chromium. It has no server.

    stet run --watch    # serves the page, and prints its address
    stet test           # runs the tests, some of them in Chromium
    stet prove          # proves the claims
    stet release        # writes the site to site/dist

## Using it

1. Choose one of three made-up sites, or press **Open survey** to bring in your own. Drag over it to raise, lower, smooth or level the ground until nothing is red, or press **Ease slopes**.
2. **Lock** ground to keep its height, and **Close** ground to keep trucks off it.
3. Dig as much as you fill, allowing for compaction. **Balance earth** makes up the difference.
4. Pick a haul from the list to trace it on the map, or download the list as CSV. The table keeps the column and direction that you sort it by, through every change of design, slider or site, until you choose another or reload. The CSV keeps its own order.
5. Open the **3D model** to turn the site, paint on it, or play the change from survey to design. A stroke that begins in its sky or its blank part paints from the first ground that it reaches, and Level takes that ground's height.
6. **Download design** writes the finished levels as an ASCII grid, to lie exactly over the survey. **Open design** puts such a file's heights back on the site, and works out its hauls.

Your work on each site is saved in the browser, and its tabs share it. A tab that missed another's change to a site gives up its own, and says so. Help lists the keys.

If the browser has no room for a change, it stays on the page, which warns you each time, even if you've dismissed the warning before. The first change after there's room saves all of the tab's work, and keeps what other tabs have saved. Choosing or removing a site counts as a change. If another tab has changed one of those sites meanwhile, this tab gives up its work on that site alone, and says so until you dismiss the message.

A damaged save costs only the sites whose work was in the damaged part, and the page names each one that it can tell has lost work. The made-up sites share a save, so if that's cut short, or loses a stretch, there may be no way to tell whether the rest had any work in it. The page then adds that other sites may have lost theirs. A made-up site goes back to its survey, and the next change moves the damaged text to the key `regrading.unread`. A site of your own is left out of the list, and stays in the browser, with its name taken, until you discard it.

**Start again** asks first. Then it takes your locks and closures off and restores the survey, even on ground that you'd locked. Redo repeats that without asking.

## Your own sites

A survey is an ASCII grid (.asc). Its header gives `ncols`, `nrows`, `xllcorner` and `yllcorner` (or `xllcenter` and `yllcenter`), `cellsize`, and `NODATA_value`, which is -9999 if it's left out. They come once each, in any order and any case, and a corner can't be mixed with a center. Then come the heights in meters, row by row from the north. If `NODATA_value` is `nan`, in any case of letters, each `nan` is no data. In any other file, `nan` is refused.

- The cellsize is 1, 2, 5 or 10, and the grid covers at most 480 m west to east and 320 m north to south. Its north-west corner goes at the map's top left.
- Each 10 m cell takes the mean of its values, to the nearest centimeter. Half a centimeter rounds away from sea level.
- A cell is **off site** if any part of it has no data, or lies beyond the grid. It has no height and is drawn blank. No slope to it counts, no tool changes it, and trucks treat it as closed. Every cell that touches it, even at a corner, is boundary. A Level stroke that begins off site takes the height of the first ground that it reaches.
- Heights are shown as they truly are. A design may go 50 m above or below the midpoint of the survey's lowest and highest cells, which is rounded down to a centimeter.
- A file is refused if it breaks these rules or the limits below, has too few or too many heights, has cells more than 100 m apart in height, or has no cell inside its boundary, or if the browser has no room for it. The page says why, and nothing changes.
- Each survey is a new site, named after its file, with " (2)" or the first free number if that name is taken. A file with no name but its ending gives "Survey". Your sites are listed by name, after the made-up ones.
- **Remove site** asks first, and can't be undone. Every tab that was showing the site goes to Blackrigg Bing, and says why.

A downloaded design is 48 by 32 at cellsize 10, with -9999 off site. A made-up site's south-west corner is at 0, 0. Opened as a survey, a design has the same heights at the same place.

## Opening a design

**Open design** puts a file's heights on the site that's showing, whether that's made up or your own. Slopes, earth and hauls are still measured against that site's survey.

- The file is an ASCII grid, with a survey's header, cellsizes, extent and means. It may be as small as one cell. Each coordinate of its north-west corner must be within 1 mm of the site's, and exactly 1 mm will do. The site keeps its own corner.
- Where any part of a cell has no data, or lies beyond the file, the design stays as it was.
- **Locked cells never change height,** whatever the file gives them. That goes for the boundary and preserved ground as well as your own locks. The rest of the file is used, and the page says how many locked cells it would have moved. A cell that's off site stays so. Ground that's only closed takes the file's height, as it would a brush's.
- The page says how many cells got a new height. It's one step of Undo, unless none did, and it's saved and shared between tabs as a stroke is. The sliders, locks and closures stay as they are, and no site is added.
- A file is refused if it's badly formed, lies somewhere else, or has a cell outside the site's range of heights, even one that's locked or off site. It's also refused if another site is showing by the time that it's been read. The page says why, and nothing changes, not even Undo.

A design that's downloaded, and opened on a fresh copy of its site, has the same height in every cell. Opening a design never changes the survey, or another site's work.

## Limits

- The file of a survey or a design is UTF-8 or ASCII text of at most 20 MB. Its numbers are read to 18 decimal places. No one value is over 1,000,000 m from sea level, and its north-west corner's coordinates are within 10¹² m of 0.
- A survey's boundary is between -9,800 m and 100,000 m high, so that no design can reach -9999 m, which means no data.
- Each of your own sites takes about 40 KB of the 5 MB or so that a browser gives the page.
- The page can't name a made-up site that a damaged save has no trace of, and only says that other sites may have lost their work. Nor can it notice damage that leaves a well-formed save, such as one digit changed for another.
- Undo keeps 100 steps. It doesn't outlast a change of site, and another tab's change to the same site's ground empties it.
- A design opens on any site with the same corner, and the made-up sites share one.
- `-nan` is refused.
- A swipe on the map paints and doesn't scroll, even where the map fills a phone's screen. A brush that's held off the map goes on working at its edge.
- A reload shows the site that any tab chose last.
- Balance earth can need several presses where closed ground has been reshaped.
- A browser that's killed may lose the last minute's work.

## How it measures

The brief left these open.

- A site is 48 by 32 cells of 10 m. Heights are whole centimeters, from 0 to 100 m on a made-up site.
- A cell is too steep if the slope to any of its eight neighbors is over the limit. A diagonal counts as 14 m.
- In Ease slopes, ground gives way only where a slope is over the limit, or goes over it as the ground beside it slumps. A slope that gives way ends a little under the limit where there's room, which leaves some for balancing.
- Locked and closed ground can leave no room to make a cell safe. Each slope then ends within the limit or no steeper than it was, and a patch of ground that would make no steep cell in it or touching it safe stays as it was. Where there's room for only some of the cells, the gentlest get it first. If nothing moves, there's no step of Undo.
- **Easing takes no account of how much earth the site has.** It may call for a great deal of cut or fill to make a few cells safe, so look at the ledger afterward.
- Trucks step from a cell to any of those neighbors, and can't cut the corner of a closed one. Their distances are on the flat, and take no account of climbing.
- The boundary, woods, water, tracks and buildings are always locked. Woods, water and buildings are always closed too. Ground that's only locked can be driven over.
- Your own lock holds a cell at the height that it has then. Undo and Redo bring back a whole design, with the locks that it had.
- The brushes can reshape ground that's only closed, but no truck can reach it, so its cut is surplus and its fill a shortage. Ease slopes leaves it at the height that it has. Balance earth may move it back toward the survey, but never away.
- Hauls, surplus and shortage are volumes after compaction. They're exact to 0.01 m³ in the CSV, and rounded on the page.
- Hauls are found from cell to cell, and listed by 40 m map squares, with the distance averaged by volume. Each line's arrow follows its busiest route, and tracing it shows them all.

## What's proved

These rules are proved of the calculations, in the files named. What lies around them is only tested: reading and writing files, saving in the browser, giving each change to the right site, Escape, Undo and Redo, and all that the page shows. So is the map's geometry: which cells are neighbors, which are on its edge, and which square each is in.

- **Every unit dug is placed or is surplus, and every unit of fill has a source or is a shortage.** That holds at each cell. The amounts are the design's cut, less compaction, and its fill (`plan.stet`, `earthworks.stet`).
- **All of it is listed.** For each map square, the lines for the table and the CSV add up to what's dug there and to what's needed there. Each haul, surplus and shortage has the volume that the plan gives it (`listing.stet`). The listed distances are only tested.
- **Hauls never cross closed ground.** Each route goes from neighbor to neighbor, and has no closed cell in it. Grouping hauls by map square adds no route and loses no earth (`plan.stet`, `schedule.stet`). That a truck can't cut a closed cell's corner is only tested.
- **Nothing is dug, placed or hauled off site** (`plan.stet`).
- **Locked cells never change height** under a brush, Ease slopes, Balance earth or Open design. Among those, only Unlock takes off a lock, and only Reopen a closure (`brush.stet`, `easing.stet`, `balancing.stet`, `overlay.stet`). Start again is outside this rule, since it resets ground that you'd locked. That Lock and Close mark the cells under the brush is only tested.
- **The boundary and preserved ground keep their surveyed heights** in every design. The boundary includes each neighbor of a cell that's off site (`design.stet`).
- **Neither Ease slopes nor Balance earth adds cut or fill to closed ground.** Easing leaves a closed cell as it was, and balancing can only move it back toward the survey (`easing.stet`, `balancing.stet`).
- **Ease slopes never makes a safe slope too steep, or a steep one steeper** (`easing.stet`, `room.stet`).
- **Each patch that easing moves has a cell that was too steep, and makes a steep cell in it or touching it safe** (`easing.stet`). Its last step drops any other patch. Moving nothing would meet both of these rules, so that easing finds the room that there is, how far a slump spreads, and which cells are too steep are only tested.
- **An accepted survey keeps each cell's height, and which cells are off site.** A design on it can go 50 m each way from the midpoint, and can never reach -9999 m, which means no data (`survey.stet`, `ascii_grid.stet`). Averaging a file's values into cells, and which surveys are accepted, are only tested.
- **Once a design's file has been read, it's accepted if each coordinate of its corner is within 1 mm of the site's and every cell is in range, and otherwise refused.** Each unlocked cell takes the file's height, if it gives one, and the count of changed cells is right. The survey, locks and closures don't change (`overlay.stet`). Working out the file's corner and its cells' heights, and the count of locked cells, are only tested.
- **Any design's heights, put on a fresh copy of its site, give the same height in every cell** (`overlay.stet`). That they survive the trip through a downloaded file is only tested.
- **A design that's rebuilt from its saved record has the same heights, locks and closures.** A change can't replace that record if it differs from the one that the tab says it began with (`saved.stet`). When a tab takes in another's save of the made-up sites, it takes each site that the other changed, keeps its own work on the rest, and lists just the sites whose unsaved work that costs. That your work reaches the browser's storage, that the page says when it doesn't, and that tabs don't lose each other's, aren't proved.
- **A new site gets a name that isn't in use, and removing a site erases only its own entry in the browser** (`places.stet`, `shelf.stet`). Finding the names in use, and that no two sites share an entry, are only tested.

## What's checked on every run

**No other plan places more earth, or places as much with less volume times distance.** The minimum-cost flow solver isn't proved. It hands over its prices with its hauls, and it's proved that a plan which passes a check of those prices can't be beaten (`certificate.stet`, `matching.stet`). If the check or the solver fails, the page shows an error and no plan. That it does so, and that the solver always passes, are only tested.

## What's only tested

- The solver passes its check and agrees with the one in Stet's graph library, on generated designs up to whole sites with long fences and cut-off areas. That one isn't used by the page, since it doesn't give its prices.
- The table, the CSV and the arrows show all of a whole site's plan, and no arrow is drawn over closed ground. The table keeps its order through each kind of change.
- Locks hold through mixed sessions of strokes, opened designs, Escape, Undo, Redo, changes of site and reloads, in which the page shows and saves what a plain model has (`session.tests`). Each kind of change survives a reload, and two tabs share their work. No change writes over a save that its tab missed, though the browser can't keep apart two that are milliseconds from each other.
- While storage fills and empties under two tabs, each change is saved or the page says that it wasn't, as a plain model has it (`saving.tests`). Wherever the made-up sites' save is cut short or blanked, each site comes back exactly, is named, or is covered by the warning about other sites.
- A design that's downloaded and opened as a survey has the same heights at the same place, even at the limits. Each cell has what a plain average of its square meters gives, and each fault in a file has its own reason.
- A downloaded file, opened as a design on a fresh copy of its site, gives the same design, even at the limits. A file never moves its site's corner. An opened design is one step of Undo, is saved and shared, and leaves the sliders and other sites' work alone. A refused one changes nothing. That a file can't land on a site that took its own site's place, while it was being chosen or read, was only tried by hand.
- Opening, refusing or removing a survey leaves other sites' work alone. No kind of change brings a removed site back or lands on the next one, even in a tab that missed the removal. A damaged site costs only itself, and earlier saves still open.
- No slope to a cell that's off site counts, and smoothing, easing, balancing and the drawings take no height from one.
- While there's no plan, as during a stroke, the ledger has the surplus and shortage that the plan will.
- Which cells are too steep, and what each brush does. On the model, a stroke from the sky does what one from its first ground would.
- Easing and balancing follow the sliders, and together they finish each site. Locked or closed ground can make either impossible, but easing finds safe slopes wherever it leaves room, and the page says if any stay too steep. No cell that it leaves too steep could be made safe without making another slope worse, so easing again moves nothing. Another choice of cells might make more of them safe.
- A slope that stays within the limit makes no difference to easing, even beside a slump, and a bump on a finished design moves few cells.
- All that the page shows, including the marks on locked and closed ground, and that it never shows hauls for an earlier design.

## The code

In site/src, rules/ has the rules and their proofs, state/ what the planner has done, picture/ the geometry of the drawings, and views/ the markup.

It uses Stet's look, data table, dialogs, tabs, toasts, shortcuts, icons, undo and the file button of uploads. It leaves out the list of uploads, since nothing is sent anywhere; extra/zoomable, whose drag pans where this page's has to paint; extra/panes, since the columns have to stack on a phone; and tooltips and menus, since every control shows its own name and the choice of site is a plain select. The warning that a change wasn't saved is neither a toast nor a storage slot's own notice, since it has to come back with each refused change and go when there's room.
