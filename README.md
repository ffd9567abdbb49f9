# The Hawk's World Map

This web page shows how flat maps mislead. It draws an invented planet, and the routes that its
flocks of hawks fly each autumn. Hawks avoid open water, so their routes make long detours, and a
flat map makes those look stranger still. You roll the planet beneath the map, watch its continents
swell and shrink, and search for the narrow straits where the flocks gather. Then you save a poster
of your favorite.

The page is HTML and SVG, written in Stet. Its main rules are proved: each flock flies its cheapest
route, coasts split cleanly at the map's edge, and every count of hawks adds up. What's drawn, what's
saved and how the controls behave are only tested. Each of
[the rules](#rules-that-must-always-hold) says just which part of it is proved.

## Your first poster

You need Stet, and Node 22.15 or later. Start the page from this folder:

    stet run --watch

1. Open http://127.0.0.1:8080. It shows planet no. 2, Norava, with a notebook beside or below the map.
2. In the notebook, under **Crossings**, choose **Hint** in row 1. The planet rolls until a strait is
   at the center of the map.
3. Wait until the map has stopped, and press Enter. The card at the top of the notebook says
   **Eskava Strait**, and that **133,886 hawks** pass each autumn, in 6 flocks.
4. Choose **Make a poster**, and then **Save as PNG**. The browser saves `Eskava Strait.png`, which
   shows the world centered on that strait, with the same count.

A test in site/src/app.tests takes those four steps. These commands check and build the page:

    stet prove      # proves the claims
    stet test       # runs the tests, which also need Chromium
    stet release    # writes the site to site/dist

## What's on the page

A **projection** is a way of flattening the globe, and there are five to choose from. Drag the map to
roll the planet, scroll or pinch to zoom, and double-click to put a place at the center. With the map
focused, the arrow keys roll it, and + and - zoom. The figure under a land's name says how many times
its true area it's drawn at, going by the scale at the center.

A **lookout** is a place from which you count the hawks that pass. Click the map to post one, or press
Enter to post it at the center. Its **card** gives the count. From there you can make a poster, copy
a link, or keep the lookout. A kept lookout gets a diamond pin on the map, and you can rename it.

A **great crossing** is one of the planet's busiest straits. There are up to seven, and you find one
by posting a lookout on it.

**The dial** is the slider at the foot of the notebook. It says how many kilometers of land a
kilometer of sea is worth to a hawk, from 1 to 20, and starts at 10. When you move it, every flock
chooses its route again.

The notebook has four pages:

- **Crossings** lists the great crossings that you've found, and gives hints for the rest.
- **Flocks** lets you follow a flock, and compares its route with its **beeline**, which is the
  shortest way between its summer and winter homes.
- **Lands** says how swollen each land is, and centers the one that you choose.
- **Lookouts** has the **census** of your kept lookouts: what they count together, what only one of
  them sees, and which flocks they all miss.

**New planet** invents another. Its number is in the address, as in `/?planet=7`.

## Rules that must always hold

From here on, "she" is whoever is using the page. The names in parentheses are the files that have
the claims. These gaps are common to all the proofs:

- The proofs are about the answers that are worked out. It's only tested that the page asks about the
  right planet, dial, lookouts and pointer, and then shows, draws or saves the answer.
- The proofs take measurements on trust. Distances on the globe and on the screen, and how much of a
  leg is water, are only tested.
- The proofs don't rule out a panic, and only the search for a route is proved to end.

**Routes are chosen on the globe, by distance and the cost of crossing water.** A route is a chain
of straight legs between waypoints that are spread over the globe and along its shores. It costs
its kilometers of land, plus its kilometers of water times the dial's figure. A flock flies its own
beeline in place of the cheapest chain whenever that costs less, and not on a tie. No flock can use
another's beeline as a leg.

- Proved (airways, routes, migration, planet): a leg joins two waypoints just if they're within
  1,500 km. At every setting of the dial, each flock flies the cheapest chain between its homes, or
  its beeline if that's cheaper still. So no route costs more than its beeline.
- Proved (migration): a lookout counts by the same route that's given to the map to draw. Where
  flocks share a leg, its line stands for just the hawks that fly it.
- Checked on every call: that some chain joins a flock's homes.
- Only tested: where the waypoints are, and the points that a leg is drawn through.

A route is the best of the chains and the beeline, not of every curve on the globe. Water is sounded
every 45 km, so a whole route's figure can be out: by 155 km at worst, on 20,000 planets with the
dial at 10.

**Routes never change with the projection.**

- Checked by the compiler (package.stet): the code that invents a planet and chooses its routes, in
  site/src/globe, can't import the camera, a projection or a view. Only the notebook and the code
  that opens a link may set the dial.
- Only tested: that the map and the poster draw each route in its place. Tests read the routes of
  three planets back onto the globe, under all five projections, and two of them rolled and zoomed.

**Coasts split cleanly at the map's edge.** They're cut on a plain rectangle of longitude and
latitude, which each projection then bends. The proofs are about that rectangle.

- Proved (seam): no piece of a line streaks across the map. A line is cut just where it crosses the
  edge, and goes on from the opposite edge at the same height. None of it is lost.
- Proved (sheet, border): each piece of coast is a loop or runs from edge to edge. The shapes that
  are filled are outlined by just those pieces and the map's border.
- Only tested: that it's the land which is filled, and not the sea. Also turning the globe and laying
  it on the rectangle, the projections, and cropping Mercator's map at 82° and the globe at its
  horizon. Generated planets are turned every way, and what's painted is compared with their heights.

**A lookout's count is exactly the sum of the flocks routed through it.** A flock is routed through
a lookout if it passes within 300 km, which is the circle that the map draws.

- Proved (lookout): the count is the sum of just those flocks, and they're listed once each, largest
  first. No lookout counts more hawks than the planet has.
- Only tested: that the circle is drawn at 300 km.

**The census counts each flock that any kept lookout sees exactly once.** With the unseen flocks, it
adds up to all the planet's hawks. "Only here" is the hawks that no other kept lookout sees.

- Proved (census): the totals, and that the unseen flocks are listed once each, largest first.
- Proved (census): comparing the lookouts gives one row for each, with its count and its "Only here",
  busiest first and with ties in order.
- Only tested: that the census passes those rows on unchanged.

**Only Keep, Remove and renaming change what she has kept, no planet has more than 12, and no
place can be kept twice.**

Two lookouts are at one place only if they're at exactly the same point of the globe, however it's
written. So 180°E and 180°W are one place, and so is a pole at any longitude. Two points aren't one
place just because their cards round to the same coordinates. An old saved list may have one place
twice, and then it keeps both lookouts. Each is found by its own point, and once she removes one, its
card shows the other. Links and posters' titles go by this rule too.

- Proved (roster): a planet's list never has more than 12, or the very same point twice. Keeping
  adds a lookout at the end just if there's room and its place is new. Removing and renaming change
  only the lookout that they're given.
- Only tested: which points are one place, and that the card finds the lookout that's kept there.
  The tests try every way in which a link can write a pole or a place on the date line.
- Checked by the compiler (package.stet): only the lookout's card may call the code that keeps,
  removes or renames.
- Only tested: that nothing but the card's buttons changes what's saved, that other planets' lists
  are left alone, and that lists outlast a reload and are shared by tabs. If two tabs save within a
  few milliseconds, one change may be lost.

**A lookout that's reopened from its row, its pin or its link sees the flocks that it saw before,**
even after a reload, and at every setting of the dial. That's the link that Copy link gives.
Coordinates that are typed from a card or a poster are rounded, and can see other flocks.

- Proved (locating), for short links alone: a place gets one just if it would show the same flocks
  at all 20 settings, whatever the visitor has kept. It opens a crossing, a kept lookout or a new one
  as [Links](#links) says. Rounding coordinates, and which are forms of one place, are only tested.
- Only tested: rows, pins and long links, and writing and reading any link's text. Two places that
  are a rounding error apart, on either side of the edge of sight, are reopened from a row, a pin and
  a link at all 20 settings.

**Every great crossing has a different land on each shore.** An island is a land, however small.

- Proved (field, crossings, planet): the ground is a mesh of heights, and no walk over its dry points
  leads from one shore to the other.
- Only tested: that both shores are dry, and that the mesh agrees with the coasts that are drawn.
  That's tried on rough ground and on 25 planets.

**The great crossings are at least 1,700 km apart,** going by the shores where their lookouts stand.

- Proved (crossings): that distance. Also that each has two or more flocks in sight and the busiest
  comes first, going by the routes that they were chosen from. At other settings of the dial the
  order can differ, and a crossing can count no hawks at all.
- Only tested: that any are found, and that they're chosen with the dial at 10. That no busier one
  was passed over is tested on hand-made ground.

**A click's reach is measured on the screen.** It's 12 of the picture's units, whose frame is 1,000
wide, or 480 in a small window. That's the same everywhere, in every projection and at every zoom.
It's measured from the middle of a kept lookout's pin, or from a crossing's water, which is the line
from shore to shore as it's drawn. What's cropped off, behind the globe or outside the window is out
of reach. The nearest wins, and a tie goes to a crossing and then to the earliest kept.

- Proved (reach): a click finds a crossing or a pin just if one is within 12 units, and it finds the
  nearest. A tie goes to the first that's listed.
- Only tested: which ones are in view, and that crossings are listed first and then pins as kept.

**A planet's number always gives the same planet,** since links and saved finds rely on it.

- Only tested: planet.tests pins the names, flocks, routes and crossings of ten planets, and a
  page test loads saved finds. The page works out its own sines and powers, and not the browser's.

**A poster is centered on its lookout.**

- Only tested: the centering, and how the poster looks. The SVG's land, names, routes and circle are
  read back onto the globe in every projection. The preview and the SVG are compared with the layout,
  and one PNG is decoded and sampled for the map's colors and for ink where each word should be. No
  test reads its letters. Titles are measured in this browser's fonts, so a very wide font elsewhere
  could overrun an SVG.
- Proved (poster_files): no PNG is made until each of the poster's words has been sent to be painted.
  That doesn't prove that they show.
- Checked on every call (poster): no words have a run of spaces, which a PNG and an SVG would draw
  differently.

Everything else is only tested, including inventing planets, the areas, the gestures and the layout,
which is tried in windows of some 70 sizes.

## Links

A lookout's link has its planet, its place and its name, and also the dial and the projection. A
short link gives the place as the card does, so that it can be read and typed:

    /?planet=2&at=23.0N117.7W
    /?planet=2&at=23.0N117.7W&name=Kettle&dial=3&projection=globe

- `at` also takes small letters and whole degrees, as in `30n122w`. A latitude goes up to 90 and a
  longitude up to 180, with no sign and at most one decimal. The parts may come in any order.
- The dial is left out when it's 10, and the projection when it's Mercator. The name is left out
  when it's "Your lookout", or the own name of the great crossing that the lookout stands on.
- A short link opens the great crossing whose card shows its coordinates. Failing that, it opens the
  first crossing or kept lookout whose card shows that place in any form, and that sees the same
  flocks as the point at those coordinates, at every setting of the dial. Crossings come first, and
  then lookouts in the order kept. Other forms are passed over if she has kept the link's very point.
  If there's no such lookout, it posts a new one just there.
- A long link has `lookout=` and the place to its last digit, and opens that very point. It has to
  have all of its parts, and any `at` in it is ignored.
- Copy link gives the long link just if the short one would see other flocks, since a tenth of a
  degree is up to 10 km. That's about one in 55 of the places that see any hawks, and never a great
  crossing.
- Comparing the flocks takes about half a second, when she copies a link away from a crossing or
  opens one at a kept lookout.
- A link is damaged if it has no planet or no place, if its name is blank or too long, or if any part
  can't be read or is out of range. The page then says so, and posts no lookout.
- A link stays in the address, so a reload or Back opens its lookout again.

## Other rules

SPEC.md doesn't give these, and they're only tested.

**Crossings and hints**

- The great crossings are the busiest straits that have two or more flocks in sight while the dial
  is at 10, even if only one flock crosses, and however wide the water is. Moving the dial changes
  their counts, and doesn't move them.
- A short hop to or from an islet is passed over if both its ends are nearest to the same coast.
- A hint goes after five seconds, or as soon as she finds a new crossing or changes planet.

**Clicks**

- A click near a crossing posts the lookout on that crossing's shore, so she has to zoom in to post
  one close by. A click outside the map's outline does nothing, even beside a crossing.
- A double click or tap centers the place under the pointer, even beside a crossing, and leaves the
  lookout and the followed flock as they were. A crossing that its first click found stays found.
  Its two clicks have to come within about 0.3 seconds.

**Names, titles and what's saved**

- The browser saves only her finds and her kept lookouts. A reload clears the posted lookout, the
  dial and her posters' titles.
- A find is saved by its name, and one whose name isn't on its planet is ignored.
- A lookout that has no name is kept under its coordinates.
- Whichever tab removes a lookout, its latest name stays on each tab's card until she posts again
  there, so Keep in any of them undoes a slip.
- A poster's title starts as its lookout's name. Once she has typed one, that lookout keeps it, even
  if it's renamed or removed. A blank title gives way to the name.

**The map and the poster**

- Choosing a land centers the middle of its area, even if that's water. North is up, unless its row
  would then say more than ×1.2 in Mercator, in which case the land is laid across the map. On planets
  0 to 99,999, which are all that New planet gives, just one land still says more: planet 57638's
  Isdal, at ×1.3.
- A land's area includes its lakes. What a projection crops off doesn't count as drawn.
- Birds fly beneath the lands' names, the pins and the lookout's flag.
- A poster is saved as a PNG or an SVG. Plate carrée and Equal Earth get a landscape sheet.
- In any window of 320 by 256 or more, the map has at least 150 pixels each way, and nothing scrolls
  sideways. In one that's under both 640 wide and 540 high, the whole page scrolls, and a click on the
  map doesn't scroll to the card. The end of site/style.css lists all the layouts.

## Known limits

- Stet's pages are experimental. This one has been tried only in Chromium, with phones and touch
  emulated, and never with a screen reader.
- Enter straight after Hint misses the crossing. For about 0.7 seconds, it posts the lookout wherever
  the map has got to.
- On a phone, the notice of a find can cover Keep and Copy link for five seconds, and take a tap
  that's meant for them.
- A tap's reach is well under a fingertip. It's about 9 pixels in a window of 390 by 800, and 5 in the
  smallest.
- In high contrast (forced colors), the map's key shows a winter home like a summer one, and has no
  sign for a kept lookout or a route.
- A saved list of lookouts that can't be read looks like an empty one. No way is known for the page
  to write such a list.
- A short link that loses its end can open without a notice, as when `&dial=15` is cut to `&dial=1`.
- A link to just a planet opens planet 2 without a notice if its number can't be read, as in
  `/?planet=7.` with its full stop.
- A lookout that's kept under its coordinates gets a link that's hard to read or type, such as
  `/?planet=2&at=2.2S79.7W&name=2.2%C2%B0S%2079.7%C2%B0W`.

## The code

It's all in site/src. Each file starts by saying what it's for, and its tests are beside it. A file
that has none of its own is tested through those that use it.

| Part | Files |
|-|-|
| Points, in globe/ | sphere, notation, sameness |
| The planet, in globe/ | field, terrain, lands, names, planet |
| The hawks, in globe/ | flocks, airways, routes, migration, lookout, census, crossings |
| Flattening | seam, sheet (with border and sheet_proofs), projection, lens, true_size, reach |
| Drawing | scene, birds, poster, poster_files |
| Kept lookouts and links | wording, roster, link, globe/locating, copying |
| State: what's on show | globe/atlas, camera, layout, spotlight |
| State: what she has done | fieldwork, posting, following, finds, hints, keeping, sharing |
| Views of the map | app, map_view, picture, sky_view |
| Views of the notebook | notebook, lookout_card, poster_dialog, crossings_page, flocks_page, lands_page, lookouts_page |
| What tests share | helpers.tests, readback.tests, saved_svg.tests, globe/samples.tests |

It uses Stet's look, icons, tabs, toasts, dialog, data_table, gestures and zoomable's buttons. These
parts were left:

- **Zoomable** slides a fixed picture, and here a drag has to turn the globe and draw it again.
- **Combobox**, because no list has more than 24 rows, and crossings are to be found on the map.
- **Shortcuts**, because the only keys are the map's own, which gestures reads.
- **data_table** for the checklist of crossings, a lookout's flocks and the unseen flocks, which are
  short lists in a fixed order.
