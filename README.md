# Crystal Contest Entry

An entry form for a school's alum crystal contest. It follows the powder through every jar, top-up
and spill, to check that the entered crystal's weight is possible. It runs in the browser, with no
server. It's written in Stet, whose pages are experimental.

    stet run --watch    # serves the page, and needs Node 22.15 or later
    stet prove          # proves the claims
    stet test           # runs the tests, some of which need Chromium
    stet release        # writes the site to site/dist

## Using it

- **Diary.** Say what happened, in any order and in your own units. The shelf shows where the alum
  is, and its slider replays the diary. A number that looks odd gets a question, often with a guess
  such as "I meant 64 °F". Take the guess, change the entry, or keep it and tell the judges why.
  "Explore an example" opens a diary that has two slips in it.
- **My entry.** Once you've added "Final crystal", this is the sheet to print. It has the verdict,
  the yield, the growth chart, a note for the judges and the whole diary.
- **The check.** This explains the checking. Enter your contest's amount of powder and its table
  here. The page starts with 100 g and approximate figures for potassium alum.

Work is kept in the browser. The folder button saves a copy as a file, or opens one.

## The rules, and what's proved

The claims are in site/src/rules. They're about the values behind the page, and say nothing about a
call that panics. What the page draws from those values is only tested.

**The alum always adds up.** After every entry of any diary, the bag, jars, crystals, leftovers and
losses add up to the amount issued, and none is negative. The five totals still add up when they're
rounded to hundredths of a gram. That's proved. Putting each place under the right total is only
tested.

**Redissolving is never new powder.** It's proved that the powder used is just what the diary mixes
or loses from the bag, up to the amount issued, and that redissolving moves all of a crystal into
its jar.

**A doubtful measurement stays as written.** It's proved that a number keeps its digits and its
unit when it's read, that checking a diary passes every entry through unchanged, that answering a
question or reordering changes no measurement, and that adding, rewriting or deleting an entry
leaves the others alone. That the page rewrites an entry only when the pupil asks is only tested.

**An impossible crystal doesn't pass.** It's proved that a crystal that gains more than all the
alum in its jar raises a doubt, that one that outweighs the powder taken from the bag is never
called possible, whatever the pupil answers, and that the weight behind the yield is never more than
that powder. It's also proved that a level raises a doubt if it's under half of the water that the
fastest drying would leave. Working out that water is only tested. So is that a sound entry passes.

**No crystal grows without water.** It's proved that a diary that gives no water and no level is
never called "This weight is possible". That a level can't stand in for the water is only tested. So
is the rule that leaving Temperature blank never spares a mix a question that it would get at every
temperature in the table.

**Only tested:** converting units, reading the table, how much alum goes with a pour or a spill,
how much water a mix is checked against, all the other doubts, turning doubts into questions and
guesses, choosing the entered crystal, the percentages, the charts, the wording, saving and undo.

## When a mix or a level is questioned

A mix is questioned if its powder is more than twice what the water would dissolve, even if a box is
blank.

- If Water is blank, the check counts the water that's already in the jar, and any that's mixed,
  added or poured into it later the same day. Water that's poured out and back counts once. If
  there's no water at all, the question says so, and asks how much was used.
- If Temperature is blank, the check uses the table's hottest row, for this question only.

A level is questioned if it's less than half of the water that the jar would still hold, had it
dried as fast as the contest allows. Exactly half isn't questioned. The question says roughly how
much was expected, and asks whether a spill or a pour is missing. The level is still followed as
written, so a later one that's right may be questioned too, until the low one is changed.

Smaller slips can pass, in a mix or in a level, and can make a crystal look possible when it isn't.

An entry gets just one question about its numbers, the most basic, and a guess is offered only if it
would leave none.

## What the brief left open

- The yield is the crystal's share of the powder issued. The judges' note also gives its share of
  the powder used. Both count only the alum that the diary can bring to the crystal.
- A doubtful entry is followed as written, as far as there's alum for it. So one slip can raise
  later questions too.
- Growth gets the benefit of the doubt. A jar may have dried by 5 ml a day unless its level was
  measured, and half a gram is allowed for rough scales. A jar is at 20 °C until its temperature is
  taken, and one that's heated, or over 45 °C, has cooled by the next day. Beyond the table, its
  nearest row is used.
- Pouring leaves solid alum behind unless the pupil says otherwise. If a later weighing shows that
  more had grown before a pour or a spill, the estimate of what left the jar is lowered, by no more
  than drying could explain.
- A crystal's growth since its last weighing comes from the one jar that the weighing names. Seeds
  have to be grown from the issued powder.
- The latest final crystal is the one entered, unless it's then weighed again or redissolved.
- Changing anything in an entry but its note takes back the answers to its questions.
- A diary can have 26 jars and 26 crystals. The check can't tell whether a diary is true.

## The code

site/src/rules has the rules, with no vars or views. Read ledger.stet, bench.stet, doubt.stet and
review.stet first. site/src/desk.stet has the saved state, and site/src/views draws it.

The page uses Stet's look, icons, tabs, dialog, menus, toasts, tooltips, uploads, extra/data_table,
extra/sortable and extra/undo. The charts and the shelf are drawn by hand, since this copy of Stet
has no part for charts.
