# Reviews

## 2027-01-08, of 3c0e9e4

Three bugs, and none in the arithmetic. All were seen in Chromium, in the built page.

### Bugs, worst first

**1. Once "couldn't be saved" has been dismissed, later work is lost with no warning.**

- Input: fill the browser's storage. A logbook of 553 hauls of 80 entries did it, with about a hundred
  more entries, and so does filler under another key. Add an entry, and dismiss "Your changes couldn't
  be saved on this device." Make a new haul, Dawn tow, of 700 kg, with a 20 kg basket. Reload.
- Right: the page says that these changes aren't saved either. README.md says that hauls are kept in
  the browser, and the notice that she dismissed was about earlier changes.
- Seen: the haul and its basket are drawn as usual, with no notice, and nothing is asked on leaving.
  After the reload, Dawn tow is gone.

**2. A tab whose save has failed goes on failing after another tab saves, even with room to spare.**

- Input: open two tabs on a haul with a 30 kg basket, and fill the storage. In the first, record 5 kg
  of dab, which can't be saved. Free the storage. In the second, add a haul, Night tow. In the first,
  record 1 kg of ling and add a haul, Dawn tow. Reload it.
- Right: README.md says that a tab that has missed another's work "catches up, and asks you to look
  again". There's room, so her new work should be saved, or else refused. With no save from the second
  tab, the same dab and ling are saved.
- Seen: the first tab never lists Night tow, takes every change and saves none. After the reload the
  dab, the ling and Dawn tow are gone. The old notice is the only sign, and if she dismissed it on
  making room, there's none. Night tow isn't harmed.

**3. In a short window, a basket is raised and she isn't told.**

- Input: a window of 375 by 553, as on a small phone. A 9,030 kg haul has a 30 kg Basket 1, with 20 kg
  of cod. Record 10.1 kg of dab in it by "Add and go on" or Shift+Enter, and then press Escape.
- Right: "Raised Basket 1 from 30 kg to 30.1 kg." can be read. The ticket's must-hold is "I'm always
  told", also when the form stays open, and README.md's rule 7 says the same.
- Seen: the form shows "Added Dab, 10.1 kg." at its lower edge. The raise is below the window, at 559
  to 579 pixels, unless she thinks to scroll. Closing the form shows no notice, and the basket weighs
  30.1 kg. Shift+Enter does the same at 360 by 560 and at 844 by 390. In that last window the refusal
  of 11 kg of dab is out of sight too, so Enter seems to do nothing. Both show at 360 by 640.

### For the owner to decide

Each was tried, and may be meant.

- **Should a basket with unweighed animals be raised?** The ticket makes no exception, and README.md
  does. A 30 kg basket has 22 kg of cod, a 4 kg skate and an unweighed skate. Dab of 0.1 kg is refused.
- **Or a basket that's the whole of its portion?** A 30 kg Bin's 30 kg basket refuses species of
  30.1 kg, since the Bin is never raised. She has to correct the Bin first.
- **Should raises have a limit in all?** Ten entries of 0.6 kg took a full basket from 30 kg to 36 kg.
  Each was told, and the first weight is then kept only by Undo.
- **Should a species that's both weighed whole and sampled be warned of?** A 1,000 kg haul has a 20 kg
  skate as a species, and the same skate in its 40 kg basket. That reads 510.0 kg and 26 fish, with no
  warning, since the warning is only for animals counted in full.
- **Should a file with a field that isn't known be refused,** as such a logbook is? With a basket's
  "parts" spelled "part", the file opens with "Added Tow to your hauls." and without that basket's
  species. "Fate" for "fate" drops the fate.
- **Should "1,250" be asked about?** It's 1,250 kg, though "1,25" is 1.25 kg. Someone who writes grams
  after a decimal comma gets a skate of 1,250 kg, wherever there's room for one.
- **Should deleting a haul ask first?** It says "Undo brings it back", but a reload or any change in
  another tab ends that.
- **Should the two apostrophes make one species?** "Baird's" and "Baird’s" get a row each.

### What else was tried, with no fault found

- 1,331 random additions, corrections and removals through the page, many at the 2% edge, against a
  model written from README.md. The saved haul matched after each, and the totals CSV after every
  fifth. They included 326 refusals, and 156 raises with their notices, Undo and Redo.
- A drag onto a folded portion, double clicks, shortcuts inside dialogs, sorting the totals, oddly
  typed numbers, and formulas, quotes and commas in names.
- Files that are empty, cut short, doubled or opened twice. A saved logbook that's empty, cut short or
  has a weight of 0. Deleting a haul and getting it back.
- A path of 16 steps, the largest haul with the smallest sample, and 200 steps of Undo in a logbook of
  200 hauls, where a change takes about 0.1 s. The Rewire menu takes 0.6 s at 1,000 entries and 38 s at
  8,000, which is far more than a real haul has.

Killing the browser, and browsers other than Chromium, weren't tried.

## 2027-01-09, of aa2bba2

Two more bugs, and again none in the arithmetic. Both were seen in Chromium, in the built page. The code
hasn't changed since the review above, so its three bugs and its questions stand.

### Bugs, worst first

**1. A pinch to zoom can rewire the haul, and the change is saved.**

- Input: a touch screen of 390 by 800, with the North Sea trawl as it opens, too small to read. Put one
  finger on the + of To the hold, at (127, 220), and another at (100, 170). Spread them to (170, 297),
  which is on Basket 3, and (80, 130), and lift them. It's the same if the + gets the second finger.
- Right: the diagram zooms, as it does if that finger starts at (120, 225), and no figure changes. Two
  fingers spreading are a pinch, and nobody means to edit a haul by one.
- Seen: there's no zoom, and Basket 3 moves from the Discard chute to the hold. Cod goes from 1,080.0 kg
  to 609.7 kg, 1,080.0 kg of discarded whiting becomes 1,219.4 kg kept, and the unidentified weight goes
  from 460.0 kg to 2,620.0 kg. The line under the diagram says "Let go to take Basket 3 from To the
  hold." while her fingers are down, and Basket 3 is then picked, with no notice. After a reload the
  wrong figures stay, and Undo is gone.
- A rewiring needs the finger to end on a card that fits, so it's rare. Of 200 random pinches on that
  screen, none rewired, but 10 opened the form for a new entry and another 12 didn't zoom.

**2. After a new haul is undone, the tab jumps to the next haul that another tab adds, and drops its form.**

- Input: make a new haul, Oops, of 5 kg, and press Undo. The North Sea trawl shows. Press the + on the
  Discard chute, and type 2 ling of 12 kg, counted in full, without adding them yet. In a second tab,
  make a new haul, Night tow, of 700 kg. Go back to the first.
- Right: the first tab is still on the North Sea trawl, with the form as she left it, since nothing in
  that haul has changed. It is so if Oops was deleted from the menu instead.
- Seen: the first tab shows Night tow, which she never opened there. The form and what she typed are
  gone, and nothing is said. No saved work is harmed.

### For the owner to decide

Each was tried, and may be meant.

- **Should the totals CSV carry the warning about fish counted twice?** README.md says that it has none,
  but it's the file that gets passed on. A 1,000 kg haul has a 20 kg skate counted in full, and the same
  skate as a species in its 40 kg basket. The page warns, and the CSV gives 510 kg and 26 fish.
- **Should an estimate be marked when it mostly rests on a mean weight beside it?** README.md says that
  it isn't. A 1,000 kg haul has one 60 kg halibut, 14 unweighed ones and a basket of cod. Cod reads
  100.0 kg with no "about", and "Uses a mean weight" is "no". Were the 14 each 50 kg, it would be 240 kg.
- **Should Undo and Redo say when they take away a haul that isn't showing?** Delete a haul, Undo, open
  another and press Redo. The first is deleted again, with no notice and no change to the diagram.
  Undoing a new haul while another is open is as silent. A reload makes either final.
- **Should the page load with no network?** She's on a boat. An open tab goes on working, but a reload
  gives the browser's error page, and the page won't run from a file. Her hauls are then out of reach.
- **Should a name that's typed in full be among the suggestions?** "Sole" offers only Lemon sole and
  Rock sole, over the weight field, so a tap meant for the weight changes the name to Rock sole.
  "Haddock" gets "No matches", as if it were misspelled.
- **Should a phone show which haul is open?** On a touch screen the top bar reads "N…" at 390 pixels
  wide, and half a letter at 360. Sideways, at 844 by 390, the diagram gets 63 pixels of height.
- **Should the page print?** A haul of 45 species prints as one page, with most of its totals cut off.
- **Should a file of over 1 MB be refused in those words?** A sound one gets "That file isn't a haul from
  this page, or its weights don't add up."

### What else was tried, with no fault found

- Killing the browser some 20 times, from 0 to 3 s after a change: with two tabs, after an Undo, with the
  clock set back, and with a damaged logbook or an earlier version's. The one entry lost was with 2.3 MB
  of hauls and a kill in the same instant. At 0.1 s it was kept.
- A tab brought back by the Back button or unfrozen after another's work, and storage that's blocked.
- 150 random hauls with pooled samples, subsamples, fates and mean weights, against a model in exact
  fractions written from README.md. All 1,291 paths matched on the cards and in the paths CSV, and so did
  each species' total and the = or ≈ of 768 written sums. Another 29 broke a rule, and weren't opened.
- 1,902 random clicks, drags, keys, entries and resizes, some in mid-drag. Nothing panicked.
- Dragging while zoomed in, the suggestions under a resting mouse and after Escape or Tab, the outline by
  keyboard, Japanese typed by an input method, accents and odd characters through a file and back, a
  menu of 80 hauls on a phone, dark mode and forced colors.
- A haul of 1,100 entries opens in 0.7 s, and a card is picked in 0.3 s.

Touch was Chromium's emulation, and not a real phone. Other browsers and a screen reader weren't tried.
