# The Hawk's World Map

Roll an invented planet beneath a flat map, and watch its continents swell and shrink until the
detours of its migrating hawks make sense. It's a web page of HTML and SVG, written in Stet. Stet's
pages are experimental, and this one has been tried only in Chromium.

    stet run --watch                 # serves it at http://127.0.0.1:8080
    stet prove                       # proves the claims
    stet test                        # needs Node 22.15 or later, and Chromium
    stet release                     # writes the site to site/dist

## Using it

- **Drag** to roll the planet, under any of five projections. Scroll or pinch to zoom, and
  **double-click** to put a place at the center. The figure under a land's name says how many times
  its true area it's drawn at, going by the scale at the center.
- **Click** to post a lookout and count the hawks that pass. A planet has up to seven great
  crossings to find, and the notebook gives hints. The browser remembers which you've found.
- **Keep** up to 12 lookouts on each planet, and rename them with the pencil. Each gets a diamond
  pin on the map, and the browser remembers them.
- Under **Lookouts**, see what they count together, what only one of them sees, and which flocks
  they all miss.
- **Copy link** shares a lookout, with its name, its planet, the dial and the projection.
- Under **Flocks**, compare a flock's route with a beeline, and straighten it out.
- Under **Lands**, choose one to center the middle of its area, even if that's water. North is up,
  unless its row would then say more than ×1.2 in Mercator. In that case the land is laid across the
  map. On planets 0 to 99,999, which are all that New planet gives, just one land still says more:
  planet 57638's Isdal, at ×1.3.
- The **dial** sets how much hawks dread water, and every flock chooses its route again.
- At a lookout, **Make a poster** saves the world centered there, as a PNG or an SVG. Each lookout
  keeps its title until the page is reloaded. Plate carrée and Equal Earth get a landscape sheet.
- With the map focused, the arrows roll it, + and - zoom, and Enter posts a lookout at the center.
- In any window of 320 by 256 or more, the map has at least 150 pixels each way, and nothing scrolls
  sideways. In the smallest, the whole page scrolls, and a click on the map leaves it where it is.

A planet's number is in the address, as in `/?planet=7`, so a link leads to the same one.

## Links

A lookout's link gives its place as the card does, so it can be read and typed:

    /?planet=2&at=23.0N117.7W
    /?planet=2&at=23.0N117.7W&name=Kettle&dial=3&projection=globe

- `at` also takes small letters and whole degrees, as in `30n122w`. A latitude goes up to 90 and a
  longitude up to 180, with no sign. The parts may come in any order.
- The dial is left out when it's 10, and the projection when it's Mercator. The name is left out
  when it's "Your lookout", or the own name of the great crossing that the lookout stands on.
- It opens the great crossing whose card shows those coordinates. Failing that, it opens the
  visitor's earliest kept lookout whose card shows them, or else a new lookout just there.
- 180°E and 180°W are one place, and so is a pole at any longitude. So a link also opens a crossing
  or a kept lookout whose card shows another form of its coordinates, and that sees the same flocks.
  But if she has kept the link's very point, other forms are passed over.
- A link is damaged if it has no planet or no place, or if any part can't be read or is out of range.
- Long links, which have `lookout=` and the place to its last digit, open as they always have.

A tenth of a degree is up to 10 km, which can take a flock in or out of sight. A lookout's link has
to see the flocks that it saw, at every setting of the dial, so there are two exceptions:

- Copy link gives the long link if the short one would see other flocks. That's about one in 55
  of the places that see any hawks, and never a great crossing.
- A short link passes over a kept lookout that sees other flocks than the point at its coordinates,
  since it may have been copied from a lookout there.

Comparing the flocks takes about half a second, when she copies a link away from a crossing or opens
one at a kept lookout.

## The rules, and how they're kept

Each rule says which part of it is proved. These gaps are common to them all:

- The proofs are about the answers that are worked out. It's only tested that the page asks about the
  right planet, dial, lookouts and pointer, and then shows, draws or saves the answer.
- The proofs take measurements on trust. Distances on the globe and on the screen, and how much of a
  leg is water, are only tested.
- The proofs don't rule out a panic, and only the search for a route is proved to end.

**Routes are chosen on the globe, by distance and the cost of crossing water.** A route is a chain
of straight legs between waypoints that are spread over the globe and along its shores. It costs
its kilometers of land, plus its kilometers of water times the dial's figure. A flock flies its own
beeline in place of the cheapest chain whenever that costs less, and not on a tie. No flock can use
another's beeline as a leg.

- Proved (airways, routes, migration, planet): a leg joins two waypoints just if they're within
  1,500 km. At every setting of the dial, each flock flies the cheapest chain between its homes, or
  its beeline if that's cheaper still. So no route costs more than its beeline.
- Proved (migration): a lookout counts by the same route that's given to the map to draw. Where
  flocks share a leg, its line stands for just the hawks that fly it.
- Checked on every call: that some chain joins a flock's homes.
- Only tested: where the waypoints are, and the points that a leg is drawn through.

A route is the best of the chains and the beeline, not of every curve on the globe. Water is sounded
every 45 km, so a whole route's figure can be out: by 155 km at worst, on 20,000 planets with the
dial at 10.

**Routes never change with the projection.**

- Checked by the compiler (package.stet): the code that invents a planet and chooses its routes, in
  site/src/globe, can't import the camera, a projection or a view. Only the notebook and the code
  that opens a link may set the dial.
- Only tested: that the map and the poster draw each route in its place. Tests read the routes of
  three planets back onto the globe, under all five projections, and two of them rolled and zoomed.

**Coasts split cleanly at the map's edge.** They're cut on a plain rectangle of longitude and
latitude, which each projection then bends. The proofs are about that rectangle.

- Proved (seam): no piece of a line streaks across the map. A line is cut just where it crosses the
  edge, and goes on from the opposite edge at the same height. None of it is lost.
- Proved (sheet, border): each piece of coast is a loop or runs from edge to edge. The shapes that
  are filled are outlined by just those pieces and the map's border.
- Only tested: that it's the land which is filled, and not the sea. Also turning the globe and laying
  it on the rectangle, the projections, and cropping Mercator's map at 82° and the globe at its
  horizon. Generated planets are turned every way, and what's painted is compared with their heights.

**A lookout's count is exactly the sum of the flocks routed through it.** A flock is routed through
a lookout if it passes within 300 km, which is the circle that the map draws.

- Proved (lookout): the count is the sum of just those flocks, and they're listed once each, largest
  first. No lookout counts more hawks than the planet has.
- Only tested: that the circle is drawn at 300 km.

**The census counts each flock that any kept lookout sees exactly once.** With the unseen flocks, it
adds up to all the planet's hawks. "Only here" is the hawks that no other kept lookout sees.

- Proved (census): the totals, and that the unseen flocks are listed once each, largest first.
- Proved (census): comparing the lookouts gives one row for each, with its count and its "Only here",
  busiest first and with ties in order.
- Only tested: that the census passes those rows on unchanged.

**Only Keep, Remove and renaming change what she has kept, no planet has more than 12, and no
place can be kept twice.**

A list that was saved with a pole or a place on the date line twice keeps both lookouts. Once she
removes one, its card shows the other.

- Proved (roster): a planet's list never has more than 12, or the very same point twice. Keeping
  adds a lookout at the end just if there's room and its place is new. Removing and renaming change
  only the lookout at the point that they're given.
- Only tested: that every way in which a link can write a place counts as that one place, that other
  places don't, and that the card finds the lookout that's kept there.
- Checked by the compiler (package.stet): only the lookout's card may call the code that keeps,
  removes or renames.
- Only tested: that nothing but the card's buttons changes what's saved, that other planets' lists
  are left alone, and that lists outlast a reload and are shared by tabs. If two tabs save within a
  few milliseconds, one change may be lost.

**A lookout that's reopened from its row, its pin or its link sees the flocks that it saw before,**
even after a reload, and at every setting of the dial. That's the link that Copy link gives.
Coordinates that are typed from a card or a poster are rounded, and can see other flocks.

- Proved (locating), for short links alone: a place gets one just if it would show the same flocks
  at all 20 settings, whatever the visitor has kept. It opens a crossing, a kept lookout or a new one
  as "Links" says. Which coordinates are forms of one place is only tested.
- Only tested: rows, pins and long links, and writing and reading any link's text. Two places that
  are a rounding error apart, on either side of the edge of sight, are reopened from a row, a pin and
  a link at all 20 settings.

**Every great crossing has a different land on each shore.** An island is a land, however small.

- Proved (field, crossings, planet): the ground is a mesh of heights, and no walk over its dry points
  leads from one shore to the other.
- Only tested: that both shores are dry, and that the mesh agrees with the coasts that are drawn.
  That's tried on rough ground and on 25 planets.

**The great crossings are at least 1,700 km apart,** going by the shores where their lookouts stand.

- Proved (crossings): that distance. Also that each has two or more flocks in sight and the busiest
  comes first, going by the routes that they were chosen from. At other settings of the dial the
  order can differ, and a crossing can count no hawks at all.
- Only tested: that any are found, and that they're chosen with the dial at 10. That no busier one
  was passed over is tested on hand-made ground.

**A click's reach is measured on the screen.** It's 12 of the picture's units, whose frame is 1,000
wide, or 480 in a small window. That's the same everywhere, in every projection and at every zoom.
It's measured from the middle of a kept lookout's pin, or from a crossing's water, which is the line
from shore to shore as it's drawn. What's cropped off, behind the globe or outside the window is out
of reach. The nearest wins, and a tie goes to a crossing and then to the earliest kept.

- Proved (reach): a click finds a crossing or a pin just if one is within 12 units, and it finds the
  nearest. A tie goes to the first that's listed.
- Only tested: which ones are in view, and that crossings are listed first and then pins as kept.

**A planet's number always gives the same planet,** since links and saved finds rely on it.

- Only tested: planet.tests pins the names, flocks, routes and crossings of ten planets, and a
  page test loads saved finds. The page works out its own sines and powers, and not the browser's.

**A poster is centered on its lookout.**

- Only tested: the centering, and how the poster looks. The SVG's land, names, routes and circle are
  read back onto the globe in every projection. The preview and the SVG are compared with the layout,
  and one PNG is decoded and sampled for the map's colors and for ink where each word should be. No
  test reads its letters. Titles are measured in this browser's fonts, so a very wide font elsewhere
  could overrun an SVG.
- Proved (poster_files): no PNG is made until each of the poster's words has been sent to be painted.
  That doesn't prove that they show.
- Checked on every call (poster): no words have a run of spaces, which a PNG and an SVG would draw
  differently.

Everything else is only tested, including inventing planets, the areas, the gestures and the layout,
which is tried in windows of some 70 sizes.

## Where the brief was silent

- The great crossings are the busiest straits that have two or more flocks in sight while the dial
  is at 10, at least 1,700 km apart. Turning the dial changes their counts, and doesn't move them.
  Two flocks in sight are enough, even if only one crosses, and no width is too great.
- A short hop to or from an islet is passed over if both its ends are nearest to the same coast.
  Counting those would move a true crossing on about one planet in 1,200, such as 660 and 1114.
- A find is saved by its name, and one whose name isn't on its planet is ignored.
- A click near a crossing posts the lookout on that crossing's shore. Zoom in to post one close by.
  A click outside the map's outline does nothing, even beside a crossing.
- A double click or tap centers the place under the pointer, even beside a crossing, and leaves the
  lookout and the followed flock as they were. A crossing that its first click found stays found.
  Its two clicks have to come within about 0.3 seconds.
- A hint goes after five seconds, or as soon as she finds a new crossing or changes planet.
- Only finds and kept lookouts are saved. A reload clears the posted lookout, the dial and her
  titles.
- Two lookouts are at one place only if they're at exactly the same point, however it's written, and
  not just because their cards round to the same coordinates.
- Whichever tab removes a lookout, its latest name stays on each tab's card until she posts again
  there, so Keep in any of them undoes a slip.
- A title that she has typed for a poster outlasts a renaming.
- A lookout's link stays in the address, so a reload or Back opens it again. It's also damaged if
  its name is blank or too long, if it's a long link that has only some of its parts, or if `at` has
  more than one decimal. A link that has both `lookout` and `at` is a long one, and `at` is ignored.
- Birds fly beneath the pins and the flag too, since those are drawn over the lands' names.
- A land's area includes its lakes. What a projection crops off doesn't count as drawn.

## The code

It's all in site/src, with each file's tests beside it. Tests share helpers.tests, readback.tests
and globe/samples.tests.

| Part | Files |
|-|-|
| The planet, in globe/ | sphere, field, terrain, lands, names, planet |
| The hawks, in globe/ | flocks, airways, routes, migration, lookout, census, crossings, locating |
| Flattening and drawing | seam, sheet (with border and sheet_proofs), projection, lens, reach, scene, birds, poster, poster_files |
| Her lookouts | wording, roster, link, copying |
| The page's state | globe/atlas, camera, fieldwork, keeping, sharing |
| Views | app, map_view, picture, sky_view, notebook, lookout_card, poster_dialog, and the `_page` files |

It uses Stet's look, icons, tabs, toasts, dialog, data_table, gestures and zoomable's buttons. These
parts were left:

- **Zoomable** slides a fixed picture, and here a drag has to turn the globe and draw it again.
- **Combobox**, because no list has more than 24 rows, and crossings are to be found on the map.
- **Shortcuts**, because the only keys are the map's own, which gestures reads.
- **data_table** for the checklist of crossings, a lookout's flocks and the unseen flocks, which are
  short lists in a fixed order.
