# Reviews

## 2027-01-09, at 74bc5a4

I drove the released page in Chromium, with a real pointer, file chooser, storage and second tab. I found two bugs, both in saving and both rare. I found no wrong height, volume or haul, and no panic.

### Bugs

**1. After one failed save, a tab can stop saving the made-up sites until it's reloaded, even when there's room again. Its work on them is lost.**

Input:
1. In tab A, open a level 48 by 32 survey again and again, until the page says that there's no room. That took 121.
2. Ease Cwm Du, which is saved, and Wheal Prosper, which gives "Your changes couldn't be saved on this device."
3. In tab B, choose and remove ten of the surveys, which frees about 430 KB.
4. In tab A, press Balance earth and dismiss the warning. Go to Blackrigg Bing, press Ease slopes, and reload.

Right answer: both designs are there. README.md says that work on each site is saved, and B changed neither site. With one tab, the first change after there's room saves everything, as the test "work that a full device refuses stays on the page, and is saved when there's room" asks.

What it did: A saved nothing more, and gave no new warning on Blackrigg Bing. After the reload, both sites read "Nothing moved yet".

A quicker way is to fill localStorage with a padding key, ease Wheal Prosper in A, and delete the key. If B then only chooses Cwm Du, A saves no later change to a made-up site, with 5 MB free. If B instead moves Wheal Prosper's compaction to 20%, README.md says that A "gives up its own, and says so". But A goes on showing its own design, says nothing of another tab, and again saves nothing.

**2. When the save is cut short, the page names only one of the sites that lost their work.**

Input: ease Blackrigg Bing, Wheal Prosper and Cwm Du, in that order. Cut the text under the key `regrading` to its first half, and reload.

Right answer: the page says that Cwm Du's work has gone too, or that other sites' may have. README.md says "A damaged save costs only the site that's damaged, and the page says which."

What it did: it showed Cwm Du as surveyed, with "Nothing moved yet", under the notice "Your saved work on Wheal Prosper couldn't be read, so it's shown as it was surveyed." Nothing told of Cwm Du. I cut the save by hand, and know of no way that the page would.

### For the owner to decide

These may be deliberate, but each could hurt a planner.

- **One made-up site's design opens on another,** since they share a corner. Blackrigg Bing's finished design, opened on an eased Cwm Du, says "changed 1,203 cells. 333 locked cells kept their heights." It's saved at once, and after a reload or a change of site, Undo can't bring the old work back. Should a file that would move the boundary ask first?
- **A corner that's out by far less than a micron is refused.** On a survey with `xllcorner 305000.1`, a design with that same number printed from a float to 12 places, `305000.099999999977`, "lies somewhere else". The ticket says "exactly", but this is how a colleague's mapping program may send it back.
- **`-nan` refuses a file** whose header has `NODATA_value nan`. C programs can print no data that way.
- **Once it's dismissed, the warning that a made-up site couldn't be saved doesn't come back** while saves go on failing, even on another site. With one tab and full storage, I eased Cwm Du, dismissed it, balanced, and eased Wheal Prosper. A reload lost it all without asking. An own site's warning can't be dismissed.
- **Another tab's stroke on the same site empties this tab's Undo, without a word.** The design that an opened file replaced is then gone.
- **An opened design digs and fills closed ground,** which Ease slopes was changed to spare. On Blackrigg Bing with (5,13) to (5,14) closed at 50 m wide, the site's own finished design leaves 7,322 m³ surplus and as much short. The page does say "Cut off by closed ground".
- **Where there's no room, Ease slopes can turn safe ground red.** On four of 40 random surveys it left 4 to 10 cells too steep that hadn't been, though fewer in all.

### What held

- 40 random surveys and designs, at every cellsize, with holes, `nan` and heights below sea level, against a separate model: each cell's height, the counts of changed, locked and steep cells, and each square's earth in the CSV. Easing and balancing moved no locked cell.
- Each made-up site's design and CSV came back the same after Start again and Open design. A corner with 18 decimals outlasted a reload.
- Odd numbers, the edges of the range, a byte order mark, other line ends, UTF-16, a file twice over or cut short, and odd names. A file that's cut inside its last number can't be told from a whole one, and opens.
- The same file twice, Undo and Redo around it, Back to a tab that had missed a change, keys behind dialogs, a stroke let go off the map, sorting, tracing and painting on the model.
- Designs that use the whole 100 m, and a maze with hauls of 3 km, took under a second. The slowest file, of 10 million values, was refused in 3.6 s.

## 2027-01-09, at b6f45f5, a second look

The code is as it was for the review above, so its two bugs still stand. I drove the released page in Chromium, and looked where that review didn't: haul distances, the whole table, touch, small screens, a lost connection, blocked storage and long sessions. I found one small bug, and no wrong figure, lost work or panic.

### Bugs

**1. On the 3D model, a Level stroke that begins off site does nothing, even after it reaches the ground.** It's small: nothing is lost, and beginning on the ground works.

Input: open a 48 by 32 survey at cellsize 10, with -9999 in columns 0 to 9, and 250 + column / 2 in the rest. Choose Level, 50 m wide, and 3D model, turned to 0°. Press in the blank part, an eighth of the way across the picture and two fifths of the way down. Drag right, to three fifths of the way across, and let go.

Right answer: the ground along the stroke is brought toward the height where the stroke met it. README.md says "A Level stroke that begins off site takes the height of the first ground that it reaches", and that the model can be painted on. The same drag on Landform changes 103 cells.

What it did: no cell changed, and the page still read "Nothing moved yet". Raise does nothing either if it begins in the sky, though a stroke that leaves the model and comes back goes on painting.

### For the owner to decide

These may be deliberate, but each could hurt a planner. The likeliest to do harm come first.

- **On a hillside that's steeper than the limit, Ease slopes can order earth that mends nothing.** This is a larger case of the last point above. On a 48 by 32 survey that rises 2.6 m with each row, at 1 in 4, it added 20,010 m³ of fill and dug none. All 1,536 cells stayed too steep, and the worst slope went from 26% to 29%. In a valley with sides of 30%, it mended about half the cells, but with 600,759 m³ of fill for 2,786 m³ dug, and left a slope of 42%. The page shows those volumes, but its message only says that some slopes have no room.
- **On a phone that's held sideways, trying to scroll digs the site.** At 844 by 390, the map is taller than the screen, and once it fills it only a 16 px strip on each side scrolls. Three swipes up didn't move the page, and dug 53,518 m³. Undo is out of sight by then.
- **A brush that's held off the map goes on digging at its edge.** On Blackrigg Bing, I dragged Lower from (40,16) out over the report, and held it there for two seconds. That dug 9.84 m out of (46,15). Off the model, the brush does nothing.
- **The hauls can fail if the connection drops after the page has loaded.** With the files served as `no-cache` and the server gone, a quick drag of the compaction slider gave "The hauls couldn't be worked out. Reload the page to try again" in two tries of three. A reload is poor advice with no connection, and the next change brought the hauls back without one.
- **Balance earth can need several presses where closed ground has been reshaped,** with nothing to say so. On a level survey, I made a square mound 6 m high that falls 1.5 m with each cell, and closed all of it. The shortage went from 12,600 m³ to 4,400, to 300, and then to none.
- **A reload shows the site that any tab chose last,** and not this tab's own. Open design then acts on that site.
- **Undo keeps only 100 steps,** which README.md's limits don't say. Each click of a brush is one.
- **If the browser blocks storage, no survey can be opened,** and the reason given is "This browser has no room to save it. Removing a site may make some."
- **Sites are listed in the order of their characters' codes:** Zed, alpha, tip 10, tip 2, Écluse. The files "a b.asc" and one with two spaces there give sites that look the same in the list.

### What held

- 24 random surveys and designs, with holes, painted fences and compaction from 0 to 30%, against networkx's minimum-cost flow. The volume placed, the surplus, the shortage and the mean distance were the same, and the CSV's distances added up to the least haulage, within their rounding. Scrolling through the table showed each of the CSV's lines, up to 300, and a printout draws them all.
- Ease slopes and then Balance earth finished all three made-up sites, at each of the four limits and five settings of compaction.
- After 480 quick clicks with random tools, memory hadn't grown, and a reload gave the same design and CSV. A click was still one dab on a processor 12 times slower.
- Keys with nothing in focus, Redo after a change that did nothing, both mouse buttons at once, Back with and without the browser's cache of pages, and storage cleared from another tab. With storage blocked, the made-up sites work, and the page warns that they aren't saved.
- At nine sizes from 320 to 2,560 px wide, the page never scrolled sideways.
