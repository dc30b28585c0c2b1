# Catch Sampling Tree

A fisheries observer can examine only a few baskets from a haul of many tons. On this page she draws
how the haul was sorted and sampled, and it scales her baskets up to weights and numbers by species,
kept and discarded, with the arithmetic shown along each path.

It runs in the browser, with no server. It's written in Stet, whose pages are experimental, and it
has been tried only in Chromium.

    stet run --watch    # serves it at http://127.0.0.1:8080
    stet release        # writes the site to site/dist

## Using it

It opens with two made-up hauls. **New haul** starts your own.

- **Press the + on a card** to take something from it: a sorted portion, a sample, a species, or
  animals counted in full. Shift+Enter adds one, with the suggested name if one is highlighted, and
  goes on to the next.
- **Pick a card, or a species in the totals,** to light up its paths and see their arithmetic.
- **Drag a card onto another portion** to rewire it, or pull a wire from a + to a card. The Rewire
  button does the same without a drag.
- **Pinch to zoom.** Two fingers on the diagram zoom it, wherever they begin or end, and never change a
  haul. A + takes one finger alone, so a second one anywhere on the screen lets go of its wire.
- **Fold a portion** by the arrow on its left edge, with the mouse, or with Tab and then Enter or Space.
  Its card says how many entries it hides, however far down, and unfolds when something is added or
  rewired anywhere inside it. Folding changes no figure, and lasts until you open another haul or reload.
- A haul of up to about 14 rows opens whole. A taller one opens on its own card, at a size that can be
  read. A card comes into view when it's added, or when the keyboard gives it the focus.
- Hauls are kept in the browser, and outlast its being killed. Undo goes back 200 steps, and lasts
  until the page is reloaded or another tab makes a change. You can download the totals and the paths
  as CSV, or a haul as a file to open elsewhere.
- While any of your work isn't saved, as when the browser's storage is full, a warning shows under the
  top bar and in the form. It can't be dismissed. The work stays in that tab, and your next change once
  there's room saves all of it, and ends the warning.
- If the saved logbook is damaged, every haul that can be read whole still opens. A notice says how
  many couldn't, and offers the saved text, exactly as it was, as a download. The text is kept until
  you dismiss the notice, which deletes it. If there's no room to keep it beside your changes, the
  page says that they couldn't be saved.
- A tab that has missed another's work, as a frozen one does, never writes over it. It catches up, and
  asks you to look again. So does a form, if another tab has changed the entry that it was opened on.
- If another tab saves while this one has unsaved work, **each haul keeps the changes of the tab that
  made any, and the saved ones if both did.** Deleting a haul counts as a change. This tab then saves
  what it kept, if there's room, and names each haul that lost changes, until you dismiss that or reload.
- A raise or a refusal is wholly in view in any window of at least 360 by 390. The form keeps its
  messages at its top while its fields scroll. Only a message that's too tall for the window, as with
  names of hundreds of letters, has to be scrolled.
- A card shows up to 19 characters of a name.
- Press ? for the keys.

### With no network

After one visit with a network, the page opens without one, by a reload or in a new tab, with your
hauls and all that it can do. Back in range, a reload brings any newer version, and your hauls stay.

- **The first visit needs a network,** in each browser and at the same address. Leave the page open for
  a few seconds, while the browser keeps its copy. The same goes for a newer version. Nothing on the page
  says when that's done, so try a reload with the network off before you sail.
- The site has to be served by https, or from the device itself. It doesn't run from a file, and a
  development build keeps no copy.
- Clearing the site's data removes the copy and your hauls, and so does closing a private window. A
  browser may also clear a site that's long unused, or when the device is short of room.
- If the network is there but doesn't answer, the copy opens after a few seconds. If it answers with a
  page of its own, as a wifi sign-in does, that shows instead. Turn the network off to get the copy.
- A tab that's open stays on its version until it's reloaded.

## The rules

1. **A sample never outweighs the portion that it came from.** Nor do all of a portion's parts
   together. A change that would break this is refused, and the page says by how much, unless it
   can [raise a sample](#raising-a-sample) to fit.
2. **Animals counted in full enter the total exactly once, and are never multiplied.**
3. **A portion with no sample stays unidentified,** and borrows nothing from its neighbors.

A portion's multiplier is its weight, less all that was set apart from it, over the weight of its
samples. Multipliers compound down a path. Where the brief was silent, these rules apply:

- Several samples of one portion are pooled. They're separate fish, and have no fate of their own.
- If an animal that's counted in full came up in a basket, its weight comes off both the basket and
  what the basket stands for. That changes the estimates beside it, even from inside a sorted portion
  of the basket, since the basket's weight included the animal. A basket that held nothing else
  identifies nothing else.
- A species may be both counted in full and sampled, and the two are added, since observers often pull
  out only the large ones. The page can't know whether that's meant, or one fish was written down
  twice. So whenever a haul has a species both counted in full and recorded as a species inside any
  sample, its row in the totals gives the two parts, and asks her to check that they aren't the same
  fish. Nothing is refused, and the CSV files have no warning.
- Whatever is left of a basket after its species is scaled up too, and stays unidentified.
- The nearest fate on a path applies. Weight that has none is neither kept nor discarded.
- A species may be weighed and not counted. With no mean weight, its number then reads "not counted",
  or "over 480 fish".
- A species has one spelling in a haul. A name that differs from it only in case, in the spaces
  between its words or in characters that can't be seen takes that spelling, even in a file.
- A species can't be called "Unidentified". A file that breaks this or any other rule isn't opened.
- A file of over 1 MB isn't opened either. That's some 8,000 entries, and is the one limit that a file
  from the page itself could be over. A file's entries are numbered afresh if an id is very large.
- A weight is from 0.01 to 1,000,000 kg, with at most two decimals, and a path has at most 16 steps.
- Estimates are rounded only as they're shown: weights to 0.1 kg, a path's number to two decimals,
  and a total's to a whole fish. So a row or a column may be a little off its total. There are no
  error bars.

### Mean weights

4. **A worked-out figure rests only on typed figures of alike entries** in its own portion or pooled
   samples, as they now stand.
5. **A mean weight never changes a figure that you typed.**
6. **With worked-out weights too, no portion is outweighed,** and the estimates add up to the haul.

The page takes alike fish to be of one size, so different sizes belong in separate sorted portions.

- Entries are alike if they have the same species, the same fate applies to them, and both are
  recorded as a species or both counted in full.
- An entry's mean weight is the total weight over the total number, unrounded, of the alike entries
  that were taken straight from its portion and have both figures typed. If there are none and the
  portion is a sample, it's of those taken straight from the samples pooled with it. Otherwise there's
  none. Nothing comes from another portion, a subsample or another haul.
- A species with no number gets its weight over its mean weight, which is scaled as a count is.
- Animals counted in full may have their weight left empty. They weigh their number times their mean
  weight, to the nearest 0.01 kg, with halves up, and at least 0.01 kg. That acts as a typed weight
  does, and follows each change to the entries that it comes from. It's never saved, and is worked out
  again whenever the haul is read.
- A change that would leave such animals with no mean weight is refused, naming them. So is one that
  would make them outweigh a portion, saying by how much. A change is judged by the weights that it
  ends with. A file with either fault isn't opened.
- A figure that includes a worked-out one reads "about", on a card and in a species' row and warning.
  A number that also leaves some weight out reads "over". An estimate that only has a worked-out weight
  taken off it, such as the cod beside unweighed halibut, isn't marked, and nor are the haul's own sums.
- The totals CSV says whether each row "Uses a mean weight". The paths CSV gives the "Mean kg" that was
  used, and leaves an "on deck" figure empty if it wasn't typed.

### Raising a sample

7. **A change raises one sample at most, by 2% at most,** and the page always says so.
8. **A change and its raise are one step of Undo.** If the change is refused, neither is made.

A deck scale wanders, so a basket's species may come to a little more than the basket did.

- When you add or correct a species, or animals counted in full, taken straight from a sample or a
  subsample, its parts may exceed it by up to 2% of its weight, unrounded. It's then raised to exactly
  their sum. A larger excess is refused, and the page gives all of it.
- The page says "Raised Basket 1 from 30 kg to 30.1 kg." in the form if that stays open, and otherwise
  in a notice that lasts ten seconds.
- The new weight is the sample's own, as if you had corrected it. It doesn't fall again when an entry
  is made lighter or removed.
- Each change is judged against the sample's weight as it then stands, so **several small raises can
  add up** to more than 2%.
- A sorted portion or the haul is never raised. Nor is a sample raised by rewiring, removing, opening
  a file, or adding or correcting a portion or a sample. A correction that changes an entry's kind goes
  by the kind that it ends with.
- A sample isn't raised if the change leaves unweighed animals taken straight from it, since their mean
  weight would then change a weight that you typed, against rule 5. The excess is refused. Type their
  weight, or correct the sample yourself. A mean weight that overfills a pooled sample is refused too.
- A raised sample has to fit in its own source, even if that's a sample too, and within 1,000,000 kg.
  Otherwise the change is refused.

## Known limits

- After a new haul is undone, the tab jumps to the next haul that another tab adds, and drops its form.
  Catching up can close a form too.
- Undo and Redo can silently take away a haul that isn't showing. A reload makes that, or a deletion,
  final.
- A file with a misspelled field opens without that field. Every refused file gets the same words.
- A species that's both weighed whole and sampled has no warning.
- "1,250" is read as 1,250 kg. The two apostrophes, as in "Baird's" and "Baird’s", make two species.
- Suggestions can cover the weight field, and they leave out a name that's typed in full.
- A phone cuts the haul's name short, and opens a short haul too small to read. Printing cuts off long
  totals.

## What's proved

`stet prove` shows these for every haul. The claims are in site/src/rules, and promises.stet is the
place to start.

The proofs cover the calculations. **Passing what you type to them, showing their answers and saving
your work are only tested.** Nor is it proved that a calculation never stops with an error, as it would
if a sum overflowed. The largest haul and the smallest sample are tested for that.

**The estimate** (promises.stet, estimate.stet, working.stet)

- The estimates add up to exactly the weight of the haul. A fish that you write down twice is still
  counted twice, at the cost of the other estimates.
- Each entry of a species gives one estimate, which is never less than was weighed. What's left of a
  portion with no sample gives one too, which is unidentified.
- Each of those is its weight on deck times the multipliers on its path, to within 34 mg. A count is
  scaled as its weight is, to four decimals.
- Each multiplier follows the rule above, and nothing outside a sample is multiplied.
- Animals counted in full enter once, with their own weight and count, wherever they are in the tree.
  There are no other estimates.
- Work inside a sorted portion changes no estimate outside it, as long as that portion keeps its
  weight. If it came out of a sample, its animals counted in full have to keep their total weight too.
- An estimate has the nearest fate on its path.

**Mean weights** (promises.stet, means.stet, weighing.stet)

- An estimate uses a mean weight just when its entry lacks a figure and the rules above give it one.
  The mean comes from just the entries that those rules name, as they now stand.
- A species with no number gets its estimated weight over that mean, to four decimals.
- Unweighed animals always have a mean weight, and weigh their number times it, rounded as above. All
  that's proved of the estimate holds with that weight.
- Working out a weight changes nothing that you typed.

**The totals** (totals.stet, promises.stet)

- Each species' name has exactly one row, which adds up just that species' estimates.
- In a row, and in the haul's total, each weight and number goes under its own fate. So does the weight
  of the fish that have no number.
- A total's weight or number is marked as worked out just when one of its estimates' is.
- A species has a warning just when it's both counted in full and recorded as a species inside a
  sample. The warning's two figures add up just the estimates of those two kinds.
- Each of the four parts of the bar at the top adds up just the estimates of its kind.

**Changes,** apart from any raise (portion.stet, notes.stet, haul.stet)

- A portion's parts never outweigh it.
- Adding puts in just that entry, under the portion that you chose. Correcting changes just that entry,
  and rewiring just its source. Removing takes out just that entry and all that was taken from it.
- A change is refused just when one of these is so:
  - It wouldn't fit by weight, or in 16 steps. Unweighed animals have to fit at 0.01 kg first, and then
    at their worked-out weights. That the first check never refuses a change that fits is only tested.
  - It would leave unweighed animals with no mean weight.
  - Its entry is missing, or something would be taken from a species or from itself.
  - It would move or remove the haul itself, or make that another kind of entry.

**Raising** (raising.stet)

- A change raises one sample at most, by 2% at most.
- A raise is tried just when the rules above call for one, and is to exactly the sum of the sample's
  parts, all of whose weights were typed. Finding the sample that the entry is in is only tested.
- A change and its raise are both made, or neither is. No other entry changes.
- That you're told of a raise, and that one Undo takes both back, are only tested.

**The list of hauls** (logbook.stet)

- Changing or deleting one haul keeps every other in the list. It's refused if that haul isn't as the
  tab last saw it, and Undo and Redo are refused if any haul isn't.
- When a tab with unsaved work catches up, each haul that the other tab added or changed stays as that
  tab saved it. Each that this tab added or changed is kept, or else is named as lost. It's always kept
  if the other tab left it alone, or if it's new, unless it took the id of a haul that was just undone.
  What becomes of a deletion, and remembering which changes were unsaved, are only tested.
- This doesn't show that the list is saved in the browser, that a tab learns of another's work, or that
  you see a warning. Those are only tested.

## What's checked as it runs

Each time that a haul is changed or read, it's checked that no two entries share an id, and that no
path is too long. The proofs about paths and changes rely on that.

## What's only tested

- Turning a fraction into the multiplier that's printed, and writing out the sums. On random hauls,
  the written fractions and the cards' multipliers are worked out again, and the estimates are
  compared with a calculation in floats. So is each total's number, to the nearest fish.
- The fates of the portions' cards and of the ribbons, and the weight that a portion stands for.
- The order of a portion's parts, and that a change doesn't panic. Random changes are compared with a
  plain list, on short hauls and on ones of 60 to 90 entries. The list has its own mean weights and
  raises, and checks the excess that a refusal gives. The rest of the reason for a refusal has examples.
- A card's worked-out number on deck, the entries that its arithmetic names, and both CSV files.
- Folding. On random hauls, a folded card hides as many entries as it says, and no card's figures
  change. When it unfolds has examples.
- Reading what's typed, giving a species one spelling, rounding, saving, Undo, files and the layout.
  Each kind of change is tried from a tab that has missed another's work. A test can't kill the
  browser, so it checks that the hauls are in the storage that outlasts that.
- Full storage. Each kind of change has to leave the warning, and is tried from a frozen tab that has
  unsaved work. Two tabs also work at random while storage fills and empties.
- Reading a damaged logbook, and keeping its text until it's dismissed. A text is cut at random, and
  given a wrong character at each place. The page meets damage as it opens, while it's open or frozen,
  twice over, with a second tab and with storage full. A wrong digit or letter that breaks no rule
  can't be noticed.
- Opening with no network. test/offline.mjs takes the built site out of range in Chromium, restarts the
  browser, and then brings it a newer version.
- Pinching, with Chromium's emulated fingers and not on a phone. They land on each pair of a +, a card,
  a fold arrow, a zoom button and the paper, in both orders.
- That a raise or a refusal is in view with nothing over it. That's measured in Chromium, in windows from
  360 by 390 to 1280 by 800, with long names and other notices about, but with no on-screen keyboard.
- Bringing a card into view, and keeping words of up to 14 letters whole in the totals. Both are
  measured in Chromium at 1440 by 900 and at 390 by 800. Where the figures don't fit, they wrap.
- All that the page shows, such as the words "over 480 fish". Tests in Chromium read its figures
  back, and compare them with answers that were worked out by hand.

## The code

site/src/rules has plain functions, site/src has the state, and site/src/views has the views.
site/src/rules/proofs has lemmas and the words that claims use. None of that runs.

A haul has its notes, which are what was typed and all that's saved, and the same tree with its weights
worked out. A change is made to the notes, and the weights are then worked out afresh. A version from
before mean weights won't open a haul that has unweighed animals.

The logbook is saved in the `:unsent` area. One in `:local`, from an earlier version, is read until
the first change, and is left alone unless it's damaged and dismissed. Both count toward the browser's
5 MB, as does a damaged text, and 200 hauls of 80 entries take 1.8 MB. If an earlier version set a
damaged text aside, its readable hauls are added to the logbook, once.

It uses Stet's look, data_table, zoomable, panes, tree_view, undo, uploads, icons, dialog, toasts,
tabs, menus, tooltips, shortcuts and combobox. The last is its list under a plain input, since
`Combobox` doesn't say which suggestion is highlighted. It leaves tree_view's `movable`, which would
drag rows of the outline: a move here depends on the weights, and the diagram and the Rewire menu
already show just the portions that can take it.
