# Catch Sampling Tree

A fisheries observer can examine only a few baskets from a haul of many tons. On this page you draw how
the haul was sorted and sampled. It scales your baskets up to weights and numbers by species, kept and
discarded, and shows the arithmetic along each path.

It runs in the browser, with no server, and keeps your hauls there. It's written in Stet, whose pages
are experimental, and it has been tried only in Chromium.

## Starting it

Run the first command in this folder, and open http://127.0.0.1:8080. To take the page to sea, serve
the site that the second one writes, and see [With no network](#with-no-network).

    stet run --watch    # serves the page
    stet release        # writes the site to site/dist

## Working up a haul

The page opens with two made-up hauls. Each card is a portion of the catch, and its **+** takes
something from it. That can be a *sorted portion* such as the discards, a *sample* that stands for all
that's left, a *species*, or large animals that are *counted in full*.

Say that 1,240 kg came aboard. You pulled out two halibut, and went through one basket of the rest.

1. Press **New haul**. Name it `Dawn tow`, give it `1,240` kg, choose **Kept**, and press **Add**.
2. Press the + on Dawn tow, and choose **Counted in full**. Add `Halibut`, of `40` kg and `2` fish.
3. Press that + again, and add a **Sample** of `30` kg with no name. The page calls it Basket 1.
4. Press the + on Basket 1, and add the **Species** `Cod`, of `18,5` kg and `10` fish. A decimal comma
   does as well as a point.
5. Add `Dab` to Basket 1 in the same way, with `9` kg and no number.

The basket stands for all but the halibut, so its multiplier is (1,240 − 40) ÷ 30, and its card shows
×40. **Totals** gives these figures, all of them kept.

| Species | Weight | Number | Why |
|-|-|-|-|
| Cod | 740.0 kg | 400 fish | 18.5 kg and 10 fish are multiplied by 40. |
| Dab | 360.0 kg | not counted | 9 kg is multiplied by 40. |
| Halibut | 40.0 kg | 2 fish | They were counted in full, so they aren't multiplied. |
| Unidentified | 100.0 kg | not counted | The basket's other 2.5 kg is multiplied by 40. |

**Download** gives the totals or the paths as CSV, or the haul as a file to open elsewhere. Here the
totals have the line `Dawn tow,Dab,kept,360,,360,no`.

### Getting around

- **Pick a card, or a species in the totals,** to light up its paths and see their arithmetic. A picked
  card can be corrected or removed.
- **Shift+Enter** adds an entry, with the suggested name if one is highlighted, and goes on to the next.
  Press ? for the other keys.
- **Drag a card onto another portion** to rewire it. You can also pull a wire from a + to a card, or
  use the Rewire button.
- **Fold a portion** with the arrow on its left edge, which also takes Tab and then Enter or Space. Its
  card says how many entries it hides, however far down. Folding changes no figure, and lasts until
  something is added or rewired anywhere inside, or you open another haul or reload.
- **Pinch to zoom.** Two fingers on the diagram never change a haul, wherever they begin or end, and a
  second finger anywhere on the screen lets go of a wire.
- A haul of up to about 14 rows opens whole, and a taller one opens on its own card at a readable size.
  A card comes into view when it's added or gets the keyboard's focus, and shows up to 19 characters
  of its name. The totals keep a word of up to 14 letters whole, and wrap figures that don't fit.
- A raise or a refusal is wholly in view in any window of at least 360 by 390, and stays at the top of
  the form while the fields scroll. Only a message that's taller than the window has to be scrolled.

## The rules

1. **A sample never outweighs the portion that it came from,** and nor do all of a portion's parts
   together, whether their weights were typed or worked out. A change that would break this is refused,
   and the page says by how much, unless it can [raise a sample](#raising-a-sample) to fit.
2. **Animals counted in full enter the total exactly once, and are never multiplied.**
3. **A portion with no sample stays unidentified,** and borrows nothing from its neighbors.
4. **The estimates add up to the weight of the haul.**
5. **A [mean weight](#mean-weights) never changes a figure that you typed.** It rests only on typed
   figures of alike entries in the same portion or its pooled samples, as they now stand.
6. **A change raises one sample at most, by 2% at most, and the page always says so.** The change and
   its raise are one step of Undo, and if either is refused, neither is made.

### Scaling up

- A portion's multiplier is its weight, less all that was set apart from it, over the weight of its
  samples. Multipliers compound down a path.
- Several samples of one portion are pooled. They're separate fish, and have no fate of their own.
- What's left of a basket after its species is scaled up too, and stays unidentified.
- If an animal that's counted in full came up in a basket, even in a sorted portion of it, its weight
  comes off both the basket and what the basket stands for. That changes the estimates beside it. A
  basket that held nothing else identifies nothing else.
- A species may be both counted in full and recorded inside a sample, and the two are added. Its row in
  the totals then gives both parts, and asks you to check that they aren't the same fish. Nothing is
  refused, and the CSV files have no such warning.
- The nearest fate on a path applies. Weight that has none is neither kept nor discarded.
- Estimates are rounded only as they're shown, so a row or a column may be a little off its total.
  Weights show to 0.1 kg, a path's number to two decimals, and a total's to a whole fish. There are no
  error bars.

### Mean weights

You may leave out a species' number, or the weight of animals counted in full. The page works it out
from alike fish, which it takes to be of one size, so put different sizes in separate sorted portions.

- Entries are alike if they have the same species, the same fate applies to them, and both are recorded
  as a species or both counted in full.
- The mean is the total weight over the total number, unrounded, of the alike entries that have both
  figures typed and were taken straight from the same portion. If a sample has none, those taken
  straight from the samples pooled with it are used. Otherwise there's no mean.
- A species with no number gets its weight over its mean, which is scaled as a count is. With no mean,
  its number reads "not counted", and a total that leaves it out reads "over 480 fish".
- Unweighed animals weigh their number times their mean, to the nearest 0.01 kg, with halves up, and at
  least 0.01 kg. That acts as a typed weight does, but it's never saved, and is worked out afresh.
- A change that would leave unweighed animals with no mean is refused, and the page names them. A
  change is judged by the weights that it ends with.
- A figure that includes a worked-out one reads "about", unless it reads "over". That's so on a card,
  and in a species' row and warning. The haul's own sums aren't marked, and nor is an estimate that
  only has a worked-out weight taken off it, such as the cod beside unweighed halibut.
- The totals CSV says whether each row "Uses a mean weight". The paths CSV gives the "Mean kg", and
  leaves an "on deck" figure empty if it wasn't typed.

### Raising a sample

A deck scale wanders, so a basket's species may come to a little more than the basket did.

- A sample or subsample is raised only when you add or correct a species, or animals counted in full,
  taken straight from it. A correction goes by the kind that the entry ends with. Nothing else causes a
  raise, and a sorted portion or the haul is never raised.
- If the parts exceed the sample by no more than 2% of its weight, unrounded, it's raised to exactly
  their sum. A larger excess is refused, and the page gives all of it.
- The page says "Raised Basket 1 from 30 kg to 30.1 kg." in the form if that stays open, and otherwise
  in a notice that lasts ten seconds.
- The new weight is the sample's own, as if you had corrected it, and doesn't fall again. The next
  change is judged against it, so **several small raises can add up** to more than 2%.
- By rule 5, there's no raise if the change leaves unweighed animals taken straight from the sample, or
  if a mean weight overfills a pooled sample. Type their weight, or correct the sample yourself.
- A raised sample has to fit in its own source, even if that's a sample too, and within the limit on
  weights. Otherwise the change is refused.

### Names, limits and files

- A species has one spelling in a haul. A name that differs from it only in case, in spacing or in
  characters that can't be seen takes that spelling, even in a file. No species is called "Unidentified".
- A weight is from 0.01 to 1,000,000 kg, with at most two decimals, and a path has at most 16 steps.
- A file that breaks any rule isn't opened. Nor is one of over 1 MB, or some 8,000 entries, which is the
  one limit that the page's own file could be over. Entries are numbered afresh if an id is very large.

### Saving

- Each change is saved in the browser, and outlasts its being killed. Undo goes back 200 steps, and
  lasts until you reload or another tab makes a change.
- While any work isn't saved, as when storage is full, a warning that can't be dismissed shows under the
  top bar and in the form. The work stays in that tab, and your next change once there's room saves it.
- A tab that has missed another's work, as a frozen one does, never writes over it. It catches up, and
  asks you to look again. So does a form, if another tab has changed the entry that it was opened on.
- If another tab saves while this one has unsaved work, **each haul keeps the changes of the tab that
  made any, and the saved ones if both did.** Deleting a haul counts as a change. This tab saves what it
  kept, if there's room, and names each haul that lost changes until you dismiss that or reload.
- If the saved logbook is damaged, every haul that can be read whole still opens. A notice says how many
  couldn't, and offers the exact saved text as a download. Dismissing the notice deletes the text. If
  there's no room to keep it beside your changes, the page says that they couldn't be saved. Damage
  that breaks no rule, such as a wrong digit, can't be noticed.

### With no network

After one visit with a network, the whole page works without one, after a reload or in a new tab. Back
in range, a reload brings any newer version and keeps your hauls. An open tab stays on its version.

- **Try a reload with the network off before you sail.** Each browser needs a few seconds on the page,
  at the same address, to keep its copy or a newer one, and nothing says when that's done.
- The site has to be served by https, or from the device itself. It doesn't run from a file, and a
  development build keeps no copy.
- Clearing the site's data or closing a private window removes the copy and your hauls. A browser may
  also clear a site that's long unused, or when the device is short of room.
- If the network doesn't answer, the copy opens after a few seconds. If it answers with a page of its
  own, as a wifi sign-in does, turn it off to get the copy.

## Known limits

- After a new haul is undone, the tab jumps to the next haul that another tab adds, and drops its form.
  Catching up can close a form too.
- Undo and Redo can silently take away a haul that isn't showing. A reload makes that, or a deletion,
  final.
- A file with a misspelled field opens without that field. Every refused file gets the same words.
- A species that's both weighed whole and sampled has no warning.
- "1,250" is read as 1,250 kg. The two apostrophes, as in "Baird's" and "Baird’s", make two species.
- Suggestions can cover the weight field, and they leave out a name that's typed in full.
- A phone cuts the haul's name short, and opens a short haul too small to read. Printing cuts off long
  totals.

## What's proved

`stet prove` shows these for every haul. The claims are in site/src/rules, starting in promises.stet.
They cover the calculations, and not what feeds them or shows their answers.

- **The estimates** add up to exactly the haul, though a fish that you write down twice is counted twice.
  Each species entry gives one estimate, and so does what's left of a portion with no sample. It's the
  weight on deck times the multipliers on its path, to within 34 mg, and is never less than was weighed.
  Animals counted in full enter once, as they are, and there are no other estimates.
- **Multipliers and fates** follow the rules above, and nothing outside a sample is multiplied. A count
  is scaled as its weight is, to four decimals.
- **Work inside a sorted portion** changes no estimate outside it, as long as the portion keeps its
  weight. If it came out of a sample, its animals counted in full have to keep their total weight too.
- **A mean weight** is used just when the rules give one, comes from just the entries that they name,
  and gives the number or the weight that they say. Unweighed animals always have one, and working it
  out changes nothing that you typed.
- **The totals** have one row for each species, which adds up just its estimates, each under its own
  fate. The haul's total, the bar at the top and a warning's two figures add up just the right estimates
  too. A total counts as worked out just when one of its estimates does. A species has a warning just
  when it's both counted in full and recorded inside a sample.
- **A change** never lets a portion's parts outweigh it. Apart from any raise, it adds, corrects or
  rewires just its own entry, or removes just that and all that was taken from it. It's refused just
  when one of these is so:
  - It wouldn't fit by weight, or in 16 steps. Unweighed animals have to fit at 0.01 kg first, and then
    at their worked-out weights.
  - It would leave unweighed animals with no mean weight.
  - Its entry is missing, or something would be taken from a species or from itself.
  - It would move or remove the haul itself, or make that another kind of entry.
- **A raise** is tried just when the rules call for one. It's of one sample, by 2% at most, to exactly
  the sum of its typed parts. Both it and the change are made or neither is, and no other entry changes.
- **Changing or deleting a haul** keeps every other. It's refused if that haul isn't as the tab last saw
  it, and Undo and Redo are refused if any haul isn't.
- **When a tab with unsaved work catches up,** each haul that the other tab added or changed stays as it
  was saved. Each that this tab added or changed is kept, or else is named as lost. It's always kept if
  the other tab left it alone, or if it's new, unless it took the id of a haul that was just undone.

The proofs rely on two things that are checked as the page runs, whenever a haul is changed or read.
No two entries share an id, and no path is too long.

## What's only tested

Nothing else is proved. `stet test --scripts` runs the tests, which include the Dawn tow above.

- **Reading what you type, and all that the page shows or downloads,** are checked against answers worked
  out by hand or in floats. That covers spelling, rounding, the written arithmetic, the figures and fates
  on the cards, and the notice of a raise.
- **Random changes** are compared with a plain model. That covers the order of a portion's parts, a
  refusal's excess, finding the sample to raise, and that the check at 0.01 kg refuses nothing that fits.
- **No calculation stops with an error,** such as an overflow, on those changes, the largest haul or the
  smallest sample.
- **Saving, Undo and their warnings** are tried with frozen tabs, full storage and damaged logbooks. That
  covers noticing another tab's work, remembering which changes were unsaved, and catching up with a
  deletion. A test can't kill the browser, so it checks where the hauls are stored.
- **The layout, folding, pinching and opening with no network** are tried in Chromium, in windows from
  360 by 390 to 1440 by 900. The fingers are emulated, and there's no on-screen keyboard.

## The code

site/src/rules has plain functions, and its proofs/ folder has lemmas and spec functions, which never
run. site/src/views has the views. In site/src, state.stet has the open haul, history.stet has Undo,
saving.stet saves and catches up, and unread.stet recovers from damage. The tests share their helpers in
steps.tests, mishaps.tests and rules/builders.tests.

A haul has its notes, which are what was typed and all that's saved, and the same tree with its weights
worked out. A change is made to the notes. A version from before mean weights won't open a haul that has
unweighed animals.

The logbook is saved in the `:unsent` area. An earlier version's, in `:local`, is read until the first
change, and is left alone unless it's damaged and dismissed. If an earlier version set a damaged text
aside, its readable hauls are added to the logbook, once. All of these count toward the browser's 5 MB,
and 200 hauls of 80 entries take 1.8 MB.

The page uses Stet's look, data_table, zoomable, panes, tree_view, undo, uploads, icons, dialog, toasts,
tabs, menus, tooltips, shortcuts and combobox. It puts combobox's list under a plain input, since
`Combobox` doesn't say which suggestion is highlighted. It leaves tree_view's `movable`, since a move
here depends on the weights, and the diagram and the Rewire menu already show where one fits.
