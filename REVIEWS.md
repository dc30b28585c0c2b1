# Reviews

## 2027-01-08, of 3c0e9e4

Three bugs, and none in the arithmetic. All were seen in Chromium, in the built page.

### Bugs, worst first

**1. Once "couldn't be saved" has been dismissed, later work is lost with no warning.**

- Input: fill the browser's storage. A logbook of 553 hauls of 80 entries did it, with about a hundred
  more entries, and so does filler under another key. Add an entry, and dismiss "Your changes couldn't
  be saved on this device." Make a new haul, Dawn tow, of 700 kg, with a 20 kg basket. Reload.
- Right: the page says that these changes aren't saved either. README.md says that hauls are kept in
  the browser, and the notice that she dismissed was about earlier changes.
- Seen: the haul and its basket are drawn as usual, with no notice, and nothing is asked on leaving.
  After the reload, Dawn tow is gone.

**2. A tab whose save has failed goes on failing after another tab saves, even with room to spare.**

- Input: open two tabs on a haul with a 30 kg basket, and fill the storage. In the first, record 5 kg
  of dab, which can't be saved. Free the storage. In the second, add a haul, Night tow. In the first,
  record 1 kg of ling and add a haul, Dawn tow. Reload it.
- Right: README.md says that a tab that has missed another's work "catches up, and asks you to look
  again". There's room, so her new work should be saved, or else refused. With no save from the second
  tab, the same dab and ling are saved.
- Seen: the first tab never lists Night tow, takes every change and saves none. After the reload the
  dab, the ling and Dawn tow are gone. The old notice is the only sign, and if she dismissed it on
  making room, there's none. Night tow isn't harmed.

**3. In a short window, a basket is raised and she isn't told.**

- Input: a window of 375 by 553, as on a small phone. A 9,030 kg haul has a 30 kg Basket 1, with 20 kg
  of cod. Record 10.1 kg of dab in it by "Add and go on" or Shift+Enter, and then press Escape.
- Right: "Raised Basket 1 from 30 kg to 30.1 kg." can be read. The ticket's must-hold is "I'm always
  told", also when the form stays open, and README.md's rule 7 says the same.
- Seen: the form shows "Added Dab, 10.1 kg." at its lower edge. The raise is below the window, at 559
  to 579 pixels, unless she thinks to scroll. Closing the form shows no notice, and the basket weighs
  30.1 kg. Shift+Enter does the same at 360 by 560 and at 844 by 390. In that last window the refusal
  of 11 kg of dab is out of sight too, so Enter seems to do nothing. Both show at 360 by 640.

### For the owner to decide

Each was tried, and may be meant.

- **Should a basket with unweighed animals be raised?** The ticket makes no exception, and README.md
  does. A 30 kg basket has 22 kg of cod, a 4 kg skate and an unweighed skate. Dab of 0.1 kg is refused.
- **Or a basket that's the whole of its portion?** A 30 kg Bin's 30 kg basket refuses species of
  30.1 kg, since the Bin is never raised. She has to correct the Bin first.
- **Should raises have a limit in all?** Ten entries of 0.6 kg took a full basket from 30 kg to 36 kg.
  Each was told, and the first weight is then kept only by Undo.
- **Should a species that's both weighed whole and sampled be warned of?** A 1,000 kg haul has a 20 kg
  skate as a species, and the same skate in its 40 kg basket. That reads 510.0 kg and 26 fish, with no
  warning, since the warning is only for animals counted in full.
- **Should a file with a field that isn't known be refused,** as such a logbook is? With a basket's
  "parts" spelled "part", the file opens with "Added Tow to your hauls." and without that basket's
  species. "Fate" for "fate" drops the fate.
- **Should "1,250" be asked about?** It's 1,250 kg, though "1,25" is 1.25 kg. Someone who writes grams
  after a decimal comma gets a skate of 1,250 kg, wherever there's room for one.
- **Should deleting a haul ask first?** It says "Undo brings it back", but a reload or any change in
  another tab ends that.
- **Should the two apostrophes make one species?** "Baird's" and "Baird’s" get a row each.

### What else was tried, with no fault found

- 1,331 random additions, corrections and removals through the page, many at the 2% edge, against a
  model written from README.md. The saved haul matched after each, and the totals CSV after every
  fifth. They included 326 refusals, and 156 raises with their notices, Undo and Redo.
- A drag onto a folded portion, double clicks, shortcuts inside dialogs, sorting the totals, oddly
  typed numbers, and formulas, quotes and commas in names.
- Files that are empty, cut short, doubled or opened twice. A saved logbook that's empty, cut short or
  has a weight of 0. Deleting a haul and getting it back.
- A path of 16 steps, the largest haul with the smallest sample, and 200 steps of Undo in a logbook of
  200 hauls, where a change takes about 0.1 s. The Rewire menu takes 0.6 s at 1,000 entries and 38 s at
  8,000, which is far more than a real haul has.

Killing the browser, and browsers other than Chromium, weren't tried.
