# The Hawk's World Map

Roll an invented planet beneath a flat map, and watch its continents swell and shrink until the
detours of its migrating hawks make sense. It's a web page of HTML and SVG, written in Stet. Stet's
pages are experimental, and this one has been tried only in Chromium.

    stet run --watch                 # serves it at http://127.0.0.1:8080
    stet prove                       # proves the claims
    stet test                        # needs Node 22.15 or later, and Chromium
    stet release                     # writes the site to site/dist

## Using it

- **Drag** to roll the planet, under any of five projections. Scroll or pinch to zoom, and
  **double-click** to put a place at the center. The figure under a land's name says how many times
  its true area it's drawn at, going by the scale at the center.
- **Click** to post a lookout and count the hawks that pass. A planet has up to seven great
  crossings to find, and the notebook gives hints. The browser remembers which you've found.
- Under **Flocks**, compare a flock's route with a beeline, and straighten it out.
- The **dial** sets how much hawks dread water, and every flock chooses its route again.
- At a lookout, **Make a poster** saves the world centered there, as a PNG or an SVG.
- With the map focused, the arrows roll it, + and - zoom, and Enter posts a lookout at the center.

A planet's number is in the address, as in `/?planet=7`, so a link leads to the same one.

## The rules, and how they're kept

**Routes are chosen on the globe, by distance and the cost of crossing water.** A route is a chain
of straight legs between waypoints that are spread over the globe and along its shores. It costs
its kilometers of land, plus its kilometers of water times the dial's figure.

- Proved (routes.stet): the route that's chosen leads from the start to the goal by legs of the
  network, no other such route is cheaper, and one is found if there is one. That the search ends
  isn't proved.
- Only tested: building the network, measuring each leg's land and water, and giving the search
  each flock's homes. A route is the best over the waypoints, and not over every curve on the globe.

**Routes never change with the projection.** The search is given nothing about the map. That isn't
a claim: a page test reads the drawn routes back onto the globe under all five projections.

**Coasts split cleanly at the map's edge.**

- Proved (seam.stet): when a line is split, no step of any piece jumps more than half the map. Each
  piece after the first comes in at the opposite edge, at the height where the last one left. No
  point off the edge is lost, added or reordered, and a line that needs no cut is left whole.
- Only tested: turning the globe, closing a cut coast along the edge so that just land is filled,
  cropping Mercator's map at 82° and the globe at its horizon, and the projections' formulas.

**A lookout's count is exactly the sum of the flocks routed through it.** A flock is routed through
a lookout if it passes within 300 km, which is the circle that the map draws.

- Proved (lookout.stet): the count is the sum of just those flocks, the list has just those flocks
  and adds up to the count, and no lookout counts more hawks than the planet has.
- Only tested: the distance from a lookout to a leg, which the claim shares with the code, and that
  the card, the flag, the checklist and the poster show that count.

Everything else is only tested, including inventing planets, finding their crossings, the areas and
the gestures. The PNG is tested just for its name and size.

## Where the brief was silent

- The great crossings are the busiest straits that two or more flocks use while the dial is at 10,
  at least 1,700 km apart. Turning the dial changes their counts, and doesn't move them.
- A click near a crossing posts the lookout on that crossing's shore. Zoom in to post one close by.
- A land's area includes its lakes. What a projection crops off doesn't count as drawn.

## The code

It's all in site/src, with each file's tests beside it.

| Part | Files |
|-|-|
| The planet | sphere, field, terrain, lands, names, planet |
| The hawks | flocks, airways, routes, migration, lookout, crossings |
| Flattening and drawing | seam, sheet, projection, lens, scene, birds, poster, poster_files |
| The page's state | atlas, camera, fieldwork |
| Views | app, map_view, picture, sky_view, notebook, lookout_card, poster_dialog, and the `_page` files |

It uses Stet's look, icons, tabs, toasts, dialog, data_table, gestures and zoomable's buttons. These
parts were left:

- **Zoomable** slides a fixed picture, and here a drag has to turn the globe and draw it again.
- **Combobox**, because no list has more than 24 rows, and crossings are to be found on the map.
- **Shortcuts**, because the only keys are the map's own, which gestures reads.
- **data_table** for the checklist of crossings and a lookout's flocks, which are short lists in a
  fixed order.
