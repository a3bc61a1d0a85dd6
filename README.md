# The Owl Who Should Leave

A small game about raising an orphaned barn owl until she has no use for you. You have forty nights
before the frost. Each evening you choose how many mice go on the shelf, how much of you she sees,
and what she practices on. From the twelfth night you can open the door, and after that you have only
the shelf and her pellets to go by. Drag across a pellet to find the bones. Then the winter passes,
and a spring visit finds one of five endings. Each owlet has one of four natures, which you have to read
from what she does, and the ringing book lists those that you've raised.

Morag, the warden, will advise you if you ask. "Keep this up" spends up to five nights on one plan, and
stops when she has something new to say. A press on the picture or the main button skips a film, and for
a moment after a film no press makes a move. The game is saved in the browser after every move.

    stet run --watch    # serves it at http://127.0.0.1:8080
    stet test           # needs Node 22.15 or later, and Chromium; --scripts also kills a browser
    stet prove
    stet release        # writes the site to site/dist

It's written in Stet, whose pages are experimental. It has been tried only in Chromium. The owl is a
game's owl, and no guide to caring for a real one.

## Its rules

The proofs are about site/src/rules/ and Morag's advice, and hold for any seed, nature and moves. Every
move is proved to end, but not to be free of panics, and a proof says nothing about a call that panics.
Overflow is checked as the game runs.

The proofs stop at the notebook, which is all that the page is told of a season, and at the ringing book.
These are only tested: what the page shows of them, which move each button makes, playing a save's moves
again, and the use of the browser's storage. So is the working out of the "Toward you" and "Hunting"
readings, which the proofs take as given.

A healthy owl weighs 260 g or more. Under that she's too light, and under 225 g she's very weak.

**She chooses where to feed from her hunger and her own remembered successes.**
- Proved, for every night that she isn't being nursed: each trip goes to the place with the strongest
  pull, among those that she can reach and hasn't yet tried that night. She can always reach the shelf. In
  the aviary she has any practice that you set up, and once she's free she has all three fields, in any
  weather. She stops only when she's full or nowhere is worth the flight, and never when she's starving
  with somewhere left to try.
- Proved: a pull comes from nothing but her weight at that moment, her fondness for you, and her memory
  of how each place has gone. Her own trips make that memory, and nothing else changes it. It carries
  over from night to night, through nursing and the winter. rules/choice.stet gives the formulas.
- Proved: a trip to the shelf or a field on which she ate nothing never raises her hopes of it.

**Every pellet contains only prey that she really ate, and no meal appears twice.**
- Proved: each meal in a pellet is one of those that her weight is made of, and no meal is in one
  pellet twice, or in two pellets. Each morning's weight is the last one's, less a twelfth, plus that
  night's meals. No two pellets are dated the same night.
- Proved, through nursing and the winter too: her meals are just what her trips caught or took, each
  on its own night. There's one for each catch, but for the lure, and it's prey that the place has.
  Unless she's being nursed, she takes no more mice than you put out.
- Proved: the notebook has each pellet that was found, with just its prey, and no other pellet.
- Only tested: how often a pellet is found, that no meal is left out of the pellets, and that the tray
  and the rows show a pellet's contents rightly.

**If her weight falls too low, you're always warned, and can bring her back.**
- Proved: the notebook has a warning just when she's too light. It gives her real weight, and that
  night's entry is marked. That's so even when she's free, since she always tries the shelf, and its
  scale, before she gets that light. The wait for spring stops at each warning, and spring doesn't come
  while there is one.
- Proved: whenever she's too light you can bring her back, which leaves her in the aviary at 295 g or
  more. The notebook says rightly whether nursing her would run into the frost.
- Proved: once she's very weak, bringing her back is the only move. The first warning always comes before
  that, and she never falls to 200 g.
- Only tested: that the page draws the warning and a button that works, at each weight that
  hand-feeding can bring her to. That it brings the warning into view on each such morning, even after
  a reload, and writes "Too light" in the marked rows.

**The page says when she won't dare to eat.** At first she takes a full meal only if she sees you.
- Proved: the notebook says rightly whether she'd dare take all of any plan's mice tonight. If she's still
  hungry, she leaves a mouse on the shelf only because she doesn't dare.
- Only tested: just when she wouldn't dare take all the mice that are picked, with you where you've picked,
  their hint says so instead, and that she'll eat more if she sees you.
- Only tested: before night 7, a warning that offers feeding says to feed her in plain sight.

**The fields are harder than the shelf, but improve with effort.**
- Proved: each strike in a field is rolled at her chance for that field, weather and season, which is
  never over 65%.
- Proved: bad weather and the winter aside, her chances never fall. Each of her first fifteen trips to a
  field raises her chance there, even if she catches nothing, unless it was at its floor of 3%.
- Only tested: that strikes land as often as that chance says, and that this adds up to a fair game.
  Simulated volunteers who wean a steady owlet at the right pace get a wild owl in at least nine
  seasons of ten. Those who dote, overfeed, skip her practice or never open the door get the
  other endings.

**Once she's free, only shelf visits and pellets tell how she's doing,** until the spring.
- Proved: before the spring, two free owls give the very same notebook, and allow the same moves, if
  they had the same weather, plans, nights in the aviary, shelf visits and found pellets. A visit counts
  as showing her weight and her manner the next morning, so it includes what she caught later that
  night. An entry has her weight and manner on just those nights when she was in or came to the shelf.
- Checked by the compiler: no code outside rules/ can read a season's owl or its nights, until the
  spring visit hands them over, and only game.stet can play a season.
- Only tested: that two such owls give the same words and chart, and the same picture wherever she
  could perch, and that the report keeps her manner and weight as they were last seen.

**The best sign is an untouched shelf.**
- Proved: the count of untouched nights is just the latest run of those on which she was free, there
  were mice out, and she didn't come. Before the frost, you can leave her until spring just when that
  count is five or more, and she isn't very weak. A healthy owl can be let out on any night from the
  twelfth to the frost.
- Proved: she's called wild just when she's free, doesn't wait for people, and came to the shelf on at
  most three of the last thirty nights. Each of the other four endings says truly whether she's free,
  and whether she waits for people.
- Only tested: the words and figures of the spring visit.

**Morag says "I think that she's done with us" only of an owl who isn't fond of you.** "Toward you" has to
read "Keeps her distance" or "Watches you", with no night in plain sight since she was last seen. Otherwise
Morag says in its place, unasked, that the owl may still be fond of you, and to keep away.
- Proved: whenever she says it, the real owl isn't fond enough to wait for people, however long ago she was
  last seen.
- Only tested: that she does say it when she may, her words otherwise, and that an owl who is left on her
  word never ends tame.

**On every night that you've left her to the neighbor, there's a mouse on the shelf.** The game is about
her turning down food that is there. The neighbor leaves 1 to 4 mice, and only an autumn night that you
spend yourself may have none.
- Proved: each night of a wait has the number that you asked for, which is at least one, whether you left
  at the frost, after a warning or early. An owl who winters in the aviary gets four. No free owl has a
  bare shelf on any winter night. The notebook marks just the nights of a wait as the neighbor's.
- Only tested: the winter's choice has no 0, and starts at the number last picked, or at 1 if that was 0.
  If 0 is picked when you leave early, the question says 1 mouse, and "Not yet" leaves 0 picked. The
  winter's film shows the mice that are put out, and the rows say that the neighbor put them there.

**A saved season never opens as a different one, and none is dropped without a word.** A save is a
seed, the owlet, the moves, and a 64-bit fingerprint of the owlet and the whole notebook. It needn't
outlast a change of the rules.
- Proved: the fingerprint is taken afresh for a new season and after each move. It's checked each time a
  save is opened, and a save that has one opens just when it still matches.
- Only tested: that the fingerprint really tells one season from another, so that a season opens with the
  nature, nights, weights, pellets and ending that it last had, or not at all.
- Only tested: a save from before there were natures carries on with no note. It keeps the kind of
  fingerprint that it had, which doesn't cover whose each night was.
- Only tested: a save from before there were fingerprints opens unchecked, and is checked from its next
  move on. But it doesn't open if the neighbor was asked for no mice. Nobody was asked if she was in the
  aviary, so that one still opens.
- Only tested: if a save doesn't open, the welcome page says that the last season couldn't be carried
  on, even after a reload, until a new owlet is taken in. The lost save's text is then kept under
  "owl.unread", or "owl.unread.2" and so on. A first visit has no note. A tab that already has a season
  open carries on with it. If the browser has no room to save, the page says so and the game goes on, but
  a reload then goes back to the last move that was saved.

**An answer to a question acts only on the owl and the evening that it asked about.** The questions are
"Start over?", "Open the door?" and "Leave her until spring?".
- Checked by the compiler: the page asks no yes-or-no question but through `game.ask`, which has the check.
- Only tested: a question closes, and does nothing, when another tab makes a move or takes in an owlet. A yes
  that's given before this tab has heard of that does nothing either, and nor does "Take her in". Opening a
  pellet isn't a move, and leaves the question open.
- A browser has no lock on its storage, so a yes can't know of a move made in the last few milliseconds.

**A move or a row of the book that's two seconds old outlasts a killed browser.** Both are saved in Stet's
`:unsent` area, which is copied to IndexedDB. The keys named here are in that area.
- Only tested, by killing a real Chromium in test/killed_browser.mjs: nights, a spring visit, its row and a
  new owlet all come back, also in a season and a book that an earlier release began.
- Only tested: what an earlier release saved is copied over as the page opens, and carries on with no note.
  If there's no room for the copy, it's used where it is, and a kill can undo a minute of it.
- A kill can still lose the last two seconds, or a minute if the browser refuses IndexedDB. After a kill,
  an older night may show for a moment as the page opens, and a move made in that moment is lost.
- A tab that's still running an earlier release saves to its own copy. Its moves are taken in when the page
  is next opened, but only if nothing has been played in this release yet.

**Each owlet has one of four natures, for her whole season.** Every rule above holds for all four, and a
seed's weather and luck are the same for each.

| Nature | How she differs |
|-|-|
| Steady | She doesn't. A season saved before there were natures has a steady owlet. |
| Clingy | Whatever makes her fonder counts double, nursing too, and staying away takes off 2 points, not 3. A night on which she comes to a bare shelf makes her 6 points fonder, in place of its usual change, wherever you are. |
| Slow | A catch in practice gives 1 point of skill, not 2. Catches in the fields sharpen her skill only once she's "Ready for the fields". |
| Quick | Practice gives twice the skill, but catches in the fields stop sharpening it after night 25. |

- Proved: no move changes her nature, and a save is played again with the one that it holds.
- Proved: the table holds for each step taken alone: what one autumn night or one night of nursing does to
  her fondness, and what one pounce or one trip to a field teaches her.
- Only tested: that her fondness and skill over a season add up from those steps, and that she meets you
  as you picked: in plain sight, behind the screen or not at all.
- Proved: the next owlet can only be steady until the book has a wild steady owl. After that she can have
  any nature with no wild owl in the book, or any of the four once each has one.
- Only tested: that every way of taking her in draws at random from those natures.
- Only tested: doing just as Morag says, by single nights or by "Keep this up" alone, gets a wild owl in at
  least nine seasons of ten for each nature, with no warning and no bare shelf. Over 5,000 seeds, it was 96
  to 97 in 100 for each, either way.

**Nothing names her nature before spring.** The visit then names it, and says what such an owl needs.
- Proved: before the spring, two owlets of any natures give the very same notebook if they've been seen to
  do the same things. In the aviary, that includes which practice they're ready for. The spring visit has
  her true nature.
- Checked by the compiler: Morag is given only the notebook.
- Only tested: that two such owlets give the same page, and that no words name her nature. It's there in
  the browser's storage, for anyone who looks.

**Every season that reaches its spring visit is in the ringing book exactly once,** and no other is.
- Proved: no book has an owlet twice. Entering a new one adds a record at the end, with her visit's nature
  and ending and her first free night, and changes no other. A nature counts as wild just when a record
  says so.
- Only tested: a season is entered when its visit is first shown, so starting over during the winter's film
  enters nothing. It's entered once even with two tabs open, after a reload, or if it was saved before
  there was a book. The book opens at any time, shows its rows newest first, and fits a phone.
- Only tested: the book outlasts reloads, starting over and a lost season. It's saved apart from the season,
  as plain facts, so a change of the rules leaves it alone. If the browser has no room for a record, the
  page says so, and tries again when the next owlet is taken in.
- Only tested: if the book can't be read, the page says so until you press "All right", and begins a new
  one. The text is kept under "ringing-book.unread", or "ringing-book.unread.2" and so on. A season that's
  still showing its spring visit is the new book's first.

**"Keep this up" spends up to five of your own nights on the plan that's picked,** just as if each were
spent alone. It ends early after night 40, and after a night that brings news: the "Toward you" or "Hunting"
reading has changed, or "Open the door" or "Leave her until spring" is offered and wasn't the evening
before. It ends on a morning when Morag's advice, asked for or not, differs from the evening before, unless
it's one of her three encouragements: "That's the way", "Every miss teaches her" and "It feels like being
jilted". It also ends on every morning when she's too light, since you're always warned.
- Proved: a press ends on the first night that calls for it by those rules, or else on the fifth. It spends
  none just when the frost has come or she's very weak. Its nights are all in the autumn, on that plan, and
  not the neighbor's.
- Proved: it never runs on past a warning, and never leaves a healthy owl very weak.
- Proved: it skips no advice. On each morning that it runs past, Morag would only have encouraged you, or
  said what she said before the press.
- Proved: it adds just those nights to the save, each as a single night's move. It opens no pellet.
- Only tested: that the page and the save are then the same as after single nights, also after a reload or
  in a season from an earlier release. That a tab which hasn't heard of another's move goes on from it.
- Only tested: when a press ends on new advice, Morag gives it unasked that morning, though not after a
  reload. The button's hint says that it stops for her.
- Only tested: one film shows the nights in turn, takes about as long as one night's, and is skipped in the
  same ways. The report is then the last night's. After more than one night, it begins "Nights 25 to 29
  passed. On night 29," until the next move, a reload or a change from another tab. The plan stays picked,
  and the buttons fit a phone.

## What the brief left open

- Her weight can be read after release because the shelf stands on a scale. A visit shows her weight
  the next morning, since the warning should go by how she really is.
- Under 225 g, bringing her back is the only move. She can't die. Nursing her costs a few nights and
  makes her fonder of you. If it runs into the frost, she stays in until spring, and the warning says so.
- A bare shelf doesn't count as untouched. Five untouched nights in a row let you leave early.
- She remembers the shelf by what she ate there, or by all that it held if it filled her up. Practice is
  play, so even a miss there is worth something. A tie between places goes to the first of shelf,
  practice, meadow, hedgerow and riverbank.
- The winter is played night by night by the same rules, except that hunting is harder, and neither
  her skill nor her feeling for people changes unless she's nursed. She goes on learning the fields.
- The test for a wild owl counts her visits in any weather, so a wet March can make a lodger of a good
  hunter.
- Every night of a wait for spring is the neighbor's, and its row says so, even before the frost or in
  the aviary.
- The chart never scrolls. On a phone its nights move closer together, so the latest is always in view.
- A slow owl who is let out before she's ready gains no skill in the fields at all, so Morag waits until
  night 31 before she says "now or next year".
- The counts of nights in the book's signs suppose four nights in plain sight and then the screen, and the
  book says so. Even then, about one steady owlet in 25 masters the lure in six nights, as a quick one may.
- Morag says nothing beside a warning, so her first advice after one is new, and ends a press.

## The code

In site/src/, rules/ has the game, with no vars or views. words/ turns it into sentences and advice,
and art/ draws on the canvas. staging.stet and film.stet say what the picture shows, game.stet holds
the state, and the other files are the page's parts. rules/stretch.stet asks words/advice.stet whether
Morag has something new to say. She stays outside rules/, so that the compiler keeps the owl from her.

To show something new about her, add it to `Notebook`, and rules/secrecy.stet has to prove that it
gives nothing away. Any change to `Notebook`'s fields changes the fingerprints, and so ends the seasons
in progress, with the note, unless its JSON skips the field. rules/choice.stet, rules/trip.stet,
`fondness_due`, `stops_after` and `is_instruction` state some rules a second time, for the claims. Retuning
one means changing both, so don't merge them with the code.

It uses Stet's look, icons, dialogs and data table. It leaves toasts, because a warning mustn't fade,
and tooltips, because each hint has to show on a touch screen too. It leaves tabs, since the chart and
the rows are read together, and shortcuts, since every control is a plain button. This copy of Stet
has no part for charts, so that's drawn by hand.
