# Catch Sampling Tree

A fisheries observer can examine only a few baskets from a haul of many tons. On this page she draws
how the haul was sorted and sampled, and it scales her baskets up to weights and numbers by species,
kept and discarded, with the arithmetic shown along each path.

It runs in the browser, with no server. It's written in Stet, whose pages are experimental, and it
has been tried only in Chromium.

    stet run --watch    # serves it at http://127.0.0.1:8080
    stet release        # writes the site to site/dist

## Using it

It opens with two made-up hauls. **New haul** starts your own.

- **Press the + on a card** to take something from it: a sorted portion, a sample, a species, or
  animals counted in full. Shift+Enter adds one and goes on to the next.
- **Pick a card, or a species in the totals,** to light up its paths and see their arithmetic.
- **Drag a card onto another portion** to rewire it, or pull a wire from a + to a card. The Rewire
  button does the same without a drag.
- Hauls are kept in the browser. Undo lasts until the page is reloaded or another tab makes a change.
  You can download the totals and the paths as CSV, or a haul as a file to open elsewhere.
- Press ? for the keys.

## The rules

1. **A sample never outweighs the portion that it came from.** Nor do all of a portion's parts
   together. A change that would break this is refused, and the page says by how much.
2. **Animals counted in full enter the total exactly once, and are never multiplied.**
3. **A portion with no sample stays unidentified,** and borrows nothing from its neighbors.

A portion's multiplier is its weight, less all that was set apart from it, over the weight of its
samples. Multipliers compound down a path. Where the brief was silent, the page decides these:

- Several samples of one portion are pooled. They're separate fish, and have no fate of their own.
- If an animal that's counted in full came up in a basket, its weight comes off both the basket and
  what the basket stands for. A basket that held nothing else identifies nothing else.
- Whatever is left of a basket after its species is scaled up too, and stays unidentified.
- The nearest fate on a path applies. Weight that has none is neither kept nor discarded.
- A species may be weighed and not counted. Its number then reads "not counted", or "over 480 fish".
- A weight is from 0.01 to 1,000,000 kg, with at most two decimals, and a path has at most 16 steps.
  Estimates are shown to 0.1 kg, so a column may be a little off its total. They have no error bars.

## What's proved

`stet prove` shows these for every haul. The claims are in site/src/rules.

- No portion can exist that's outweighed by its parts, and one whose parts fit is never refused for
  its weight (portion.stet).
- The estimates add up to exactly the weight of the haul, so that nothing is counted twice or lost.
  Each recorded species gives one estimate, which is never less than was weighed (estimate.stet).
- Each entry of animals counted in full is among the estimates once, with its own weight and count,
  wherever it is in the tree. Nothing outside a sample is multiplied (estimate.stet).
- What's left of a portion with no sample is among the estimates with no species (estimate.stet).
- At each step, a portion's samples share only what's left of it, in proportion to their weights and
  to the milligram (division.stet).
- A count is scaled as its weight is, to the nearest fish (estimate.stet).
- The totals add up to the estimates, and a species' total has just that species' estimates, each
  under one fate (totals.stet).

A proof says nothing about a call that panics, as one would if a sum overflowed. The largest haul and
the smallest sample are tested for that.

## What's only tested

- That the steps chain into the right multiplier, and that the arithmetic on the page gives the
  estimate. On random hauls, both are compared with a calculation in floats.
- Which fate applies to an entry.
- That adding, correcting, rewiring and removing change just what they should.
- Reading what's typed, rounding, saving, Undo, files and the layout.
- All that the page shows. Tests in Chromium read its figures back, and compare them with answers
  that were worked out by hand.

## The code

site/src/rules has plain functions, site/src has the state, and site/src/views has the views.

It uses Stet's look, data_table, zoomable, panes, tree_view, undo, uploads, icons, dialog, toasts,
tabs, menus, tooltips, shortcuts and combobox. It leaves tree_view's `movable`, which would drag rows
of the outline: a move here depends on the weights, and the diagram and the Rewire menu already show
just the portions that have room.
