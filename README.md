# The Owl Who Should Leave

This is a small browser game about raising an orphaned barn owl until she has no use for you. You feed
her up, teach her to hunt and open the door, and then you give her a little less of everything. The best
thing that you can find is a feeding shelf that nobody has touched.

## Starting and playing

The game is written in Stet. Run this in the project's folder, and open http://127.0.0.1:8080.

    stet run --watch

You have forty nights before the frost. Each evening you choose how many mice go on the shelf, how much
of you she sees, and what she practices on. Morag, the warden, advises you if you ask. Once you've opened
the door, you have only the shelf and her pellets to go by. Then the winter passes, a spring visit finds
one of five endings, and she goes into the ringing book.

A first game can begin like this, whatever the weather.

1. Press "Take her in". She weighs 276 g, and 4 mice and "In plain sight" are already picked.
2. Press "Let the night pass". After a short film, the report says "She took all 4 mice." and 289 g.
3. Press "Look at her pellet", and drag across it or press "Tease it apart". It holds "4 white mice."
4. Put it away, and press "Keep this up". It stops after one night, because she now "Watches you".
5. Press it again. Nights 3 to 4 pass, and Morag tells you to get behind the screen.

A press on the picture or the main button skips a film, and for a moment after a film no press makes a
move.

## The rules, and how sure they are

What's **proved** holds for any seed, nature and moves. The proofs cover site/src/rules/ and Morag's advice,
and stop at the ringing book and the notebook, which is all that the page is told of a season. Every move is
proved to end. None is proved free of panics, and a proof says nothing about a call that panics. Overflow
is checked as the game runs.

Everything on the page is **only tested**: what it shows, which move each button makes, how it plays a
save's moves again, and how it uses the browser's storage. So is the working out of the "Toward you" and
"Hunting" readings, which the proofs take as given.

### She chooses where to feed from her hunger and her own remembered successes

She remembers the shelf by what she ate there, or by all that it held if it filled her up. Practice is play,
so even a miss there is worth something.

- **Proved.** She can always reach the shelf. In the aviary she also has any practice that you set up, and
  once she's free she has three fields, in any weather.
- **Proved.** Unless she's being nursed, each trip goes to the place with the strongest pull that she hasn't
  yet tried that night. A tie goes to the first of shelf, practice, meadow, hedgerow and riverbank. She
  stops only when she's full or nowhere is worth the flight, and never when she's starving with somewhere
  left to try.
- **Proved.** A pull comes only from her weight at that moment, her fondness for you and her memory of
  each place, by the formulas in rules/choice.stet. Only her own trips change that memory, which lasts
  through nursing and the winter. A trip to the shelf or a field on which she ate nothing never raises her
  hopes of it.

### Every pellet contains only prey that she really ate, and no meal appears twice

- **Proved.** Her meals are just what her trips caught or took, each on its own night, through nursing and
  the winter too. Each catch but the lure is one meal, of prey that the place has. Unless she's being
  nursed, she takes no more mice than were put out. Each morning's weight is the last one's, less a twelfth,
  plus that night's meals.
- **Proved.** Each meal in a pellet is one of those, and none is in one pellet twice or in two pellets. No two
  pellets share a night. The notebook has each pellet that was found, with just its prey, and no other.
- **Only tested.** No meal is left out of the pellets, the nearer you go the more of them you find, and the
  tray and the rows show their contents rightly.

### If her weight falls too low, you're always warned, and can bring her back

She's too light under 260 g and very weak under 225 g, but she can't die. Nursing her takes a few nights and
makes her fonder of you. If it runs into the frost she stays in until spring, and the warning says so.

- **Proved.** The notebook has a warning just when she's too light, gives her real weight and marks that
  night. That's so even when she's free, since the shelf stands on a scale and she always tries it before
  she gets that light. The wait for spring stops at each warning, and spring doesn't come during one.
- **Proved.** Whenever she's too light you can bring her back, which leaves her in the aviary at 295 g or
  more. The notebook says rightly whether that would run into the frost. Once she's very weak it's the only
  move, but the first warning always comes sooner, and she never falls to 200 g.
- **Only tested.** The page draws the warning and a button that works, at each weight that hand-feeding can
  bring her to. It scrolls the warning into view each morning, even after a reload, and writes "Too light"
  in the marked rows.

### The fields are harder than the shelf, but improve with effort

The winter is played night by night by the same rules, but hunting is harder. She goes on learning the
fields then, though neither her skill nor her feeling for people changes unless she's nursed.

- **Proved.** Each strike in a field is rolled at her chance for that field, weather and season, which is
  never over 65%. Bad weather and the winter aside, her chances never fall. Each of her first fifteen trips
  to a field raises her chance there, even if she catches nothing, unless it was at its floor of 3%.
- **Only tested.** Strikes land as often as that chance says. Simulated volunteers who wean a steady owlet
  at the right pace get a wild owl in at least nine seasons of ten. Those who dote, overfeed, skip her
  practice or never open the door get the other endings.

### Until the spring, only shelf visits and pellets tell how a free owl is doing

A visit shows her weight and manner on the next morning, so it includes what she caught later that night.

- **Proved.** Before the spring, two owls of any natures give the very same notebook and allow the same moves
  if they had the same weather, plans, nights in the aviary, shelf visits and found pellets. In the aviary,
  they must also be ready for the same practice. An entry has her weight and manner on just those nights
  when she was in or came to the shelf.
- **Checked by the compiler.** No code outside rules/ can read a season's owl or its nights until the spring
  visit hands them over, so Morag has only the notebook. Only state/game.stet can play a season.
- **Only tested.** Two such owls give the same words and chart, and the same picture wherever she could
  perch. The report keeps her manner and weight as they were last seen.

### The best sign is an untouched shelf

- **Proved.** A healthy owl can be let out on any night from the twelfth to the frost. The count of untouched
  nights is the latest run on which she was free, there were mice out and she didn't come, so a bare shelf
  doesn't count. Before the frost, you can leave her until spring just when that count is five or more and
  she isn't very weak.
- **Proved.** She's called wild just when she's free, doesn't wait for people, and came to the shelf on at
  most three of the last thirty nights. Each other ending says truly whether she's free, and whether she
  waits for people.
- **Only tested.** The spring visit's words and figures are right.

### The neighbor always leaves a mouse

The game is about her turning down food that is there, so only an autumn night of your own may have a bare
shelf. Every night of a wait for spring is the neighbor's, even before the frost or in the aviary.

- **Proved.** Each night of a wait has the 1 to 4 mice that you asked for, whether you left early, at the
  frost or after a warning. An owl who winters in the aviary gets four. No free owl has a bare shelf in
  winter. The notebook marks just the nights of a wait as the neighbor's.
- **Only tested.** The winter's choice has no 0, and starts at the number last picked, or at 1 if that was 0.
  If you leave early with 0 picked, the question says 1 mouse, and "Not yet" leaves 0 picked. The winter's
  film shows the mice, and the rows say that the neighbor put them out.

### The page says when she won't dare to eat

- **Proved.** If she's still hungry, she leaves a mouse on the shelf only because she doesn't dare take it.
  The notebook says rightly whether she'd dare take all of any plan's mice tonight, and that she needs you
  in plain sight for a full meal on just the first six nights.
- **Only tested.** Just when she wouldn't dare take all the mice in the picked plan, their hint says so, and
  that she'll eat more if she sees you. Before night 7, a warning that offers feeding says to be in plain
  sight.

### Each owlet has one of four natures, which nothing names before spring

Every other rule holds for all four, and a seed's weather and luck are the same for each.

| Nature | How she differs |
|-|-|
| Steady | She doesn't. |
| Clingy | Whatever makes her fonder counts double, nursing too, and staying away takes off 2 points, not 3. A night on which she comes to a bare shelf makes her 6 points fonder, in place of its usual change, wherever you are. |
| Slow | A catch in practice gives 1 point of skill, not 2. Catches in the fields sharpen her skill only once she's "Ready for the fields". |
| Quick | Practice gives twice the skill, but catches in the fields stop sharpening it after night 25. |

- **Proved.** No move changes her nature, a save is played again with the one that it holds, and the spring
  visit has the true one. The table holds for each autumn night, night of nursing, pounce and trip to a
  field, taken alone.
- **Proved.** The next owlet can only be steady until the book has a wild steady owl. After that she can have
  any nature with no wild owl in the book, or any of the four once each has one.
- **Only tested.** Her fondness and skill add up from those steps over a season, and she meets you where you
  picked. Every way of taking her in draws at random from the natures allowed. No words name her nature
  until the visit does, and says what such an owl needs.

### Morag's advice can be trusted

She says nothing beside a warning. She waits until night 31 to say "now or next year", since a slow owl
who is let out too soon gains no skill in the fields. She says "I think that she's done with us" only if
"Toward you" reads "Keeps her distance" or "Watches you", with no night in plain sight since the owl was last
seen. Otherwise she says in its place, unasked, that the owl may still be fond of you, and to keep away.

- **Proved.** Whenever she says "done with us", the real owl isn't fond enough to wait for people.
- **Only tested.** She does say it when she may, and an owl who is left on that word never ends tame. Doing
  just as she says, by single nights or by "Keep this up", gets a wild owl in at least nine seasons of ten
  for each nature, with no warning and no bare shelf. Over 5,000 seeds it was 96 to 97 in 100, either way.

### "Keep this up" spends up to five nights on the plan that's picked

A press ends early after night 40, on every morning when she's too light, and on one that brings news. It's
news if the "Toward you" or "Hunting" reading has changed, or if "Open the door" or "Leave her until spring"
is newly offered. It's also news if Morag's advice, asked for or not, differs from the evening before, as
her first after a warning does. Her three encouragements don't count: "That's the way", "Every miss teaches
her" and "It feels like being jilted".

- **Proved.** A press ends on the first night that calls for it, or else on the fifth. It spends none just
  when the frost has come or she's very weak. So it runs past no warning and no new advice, and never leaves
  a healthy owl very weak. Its nights are your own autumn nights on that plan. It adds just those to the
  save, as single moves, and opens no pellet.
- **Only tested.** The page and the save end up as after single nights, and the plan stays picked. A tab that
  hasn't heard of another's move goes on from it. The button fits a phone, and its hint says that it stops
  for Morag. She then gives her new advice unasked, though not after a reload.
- **Only tested.** One film shows the nights in turn, takes about as long as one night's, and is skipped in
  the same ways. The report is the last night's. After several, it begins "Nights 25 to 29 passed. On night
  29," until the next move, a reload or a change from another tab.

### Every season that reaches its spring visit is in the ringing book once, and no other is

- **Proved.** No book has an owlet twice. Entering a new one adds a record at the end, with her nature, her
  ending and her first free night, and changes no other. A nature counts as wild just when a record says so.
- **Only tested.** A season is entered when its visit is first shown, so starting over during the winter's
  film enters nothing. It's entered once, even with two tabs or after a reload. The book opens at any time,
  shows its rows newest first, and fits a phone.

### An answer acts only on the owl and the evening that it asked about

- **Checked by the compiler.** "Start over?", "Open the door?" and "Leave her until spring?" are all asked by
  `asking.ask`, which has the check, and nothing else can open the yes-or-no dialog.
- **Only tested.** A question closes and does nothing when another tab makes a move or takes in an owlet. A
  yes that's given before this tab has heard of that does nothing either, and nor does "Take her in". Opening
  a pellet isn't a move, and leaves the question open.

### What's saved never opens as something else, and is never dropped without a word

The season is saved after every move, as a seed, the owlet, the moves, and a 64-bit fingerprint of the owlet
and the whole notebook. It needn't outlast a change of the rules. The book is saved apart, as plain facts,
so it outlasts that, starting over and a lost season. Both are in Stet's `:unsent` area, which is copied to
IndexedDB, and so are the keys named here.

- **Proved.** The fingerprint is taken afresh for a new season and after each move. It's checked each time a
  save is opened, and a save that has one opens just when it still matches.
- **Only tested.** The fingerprint really tells seasons apart, so one opens with the nature, nights, weights,
  pellets and ending that it last had, or not at all. A move, a row of the book or a new owlet that's two
  seconds old outlasts a killed Chromium, even in a game that an earlier release began.
- **Only tested.** If a season doesn't open, the welcome page says so until a new owlet is taken in, even
  after a reload. Its text is then kept under "owl.unread", or "owl.unread.2" and so on. A first visit has no
  note, and a tab that already has a season open carries on with it.
- **Only tested.** If the book can't be read, the page says so until you press "All right", and begins a new
  one. A season that's still showing its spring visit is the first in it. The old text is kept under
  "ringing-book.unread", numbered in the same way.
- **Only tested.** If there's no room to save, the page says so and the game goes on, but a reload goes back
  to the last move that was saved. A record that didn't fit is tried again when the next owlet is taken in.

Three older forms of save carry on with no note, which is also only tested.

| A save from before | What happens to it |
|-|-|
| there were fingerprints | It opens unchecked, and is checked from its next move on. It doesn't open if the neighbor was asked for no mice while she was free. |
| there were natures and a book | Its owlet is steady, and goes into the book like any other. It keeps its kind of fingerprint, which doesn't cover whose each night was. |
| saves outlasted a killed browser | It's copied over with its book as the page opens. If there's no room for the copy, it's used where it is, and a kill can undo a minute of it. |

## Known limits

- Stet's pages are experimental, and this one has been tried only in Chromium. The owl is a game's owl, and no
  guide to caring for a real one.
- A kill can lose the last two seconds, or a minute if the browser refuses IndexedDB. After a kill, an older
  night may show for a moment as the page opens, and a move made in that moment is lost.
- A tab that's still running an earlier release saves to its own copy. Its moves are taken in when the page is
  next opened, but only if nothing has been played in this release yet.
- A browser has no lock on its storage, so a yes can't know of a move made in the last few milliseconds.
  Opening a pellet in another tab puts this tab's choices back to last night's plan.
- Her nature is there in the browser's storage, for anyone who looks.
- The test for a wild owl counts visits in any weather, so a wet March can make a lodger of a good hunter.
- The book's signs suppose four nights in plain sight and then the screen, and it says so. Even then, about
  one steady owlet in 25 masters the lure in six nights, as a quick one may.
- Morag may never mention that night 40 is the last for the door, and she can say "She won't practice on a
  full stomach" of an owl who has just practiced. An owl who is rescued in April is said to have been back
  "since Late spring".
- The chart never scrolls. On a phone its nights move closer together, so that the latest is in view.

## The code

    stet test           # needs Node 22.15 or later, and Chromium; --scripts also kills a browser
    stet prove
    stet release        # writes the site to site/dist

| In site/src/ | What's there |
|-|-|
| rules/ | This is the game and its proofs, with no vars or views. save.stet is today's save, and older_saves.stet lists the older forms. |
| state/ | game.stet keeps the season, bookkeeper.stet keeps the book, asking.stet asks the questions, projector.stet times the films, and storage_areas.stet copies older saves over. |
| words/ | These are the choices' hints, the questions, the diary, Morag's advice, the natures and the endings. A view's own text stays in the view, and the names of prey, weather and months stay in rules/. |
| art/ | These files draw the scene on the canvas. |
| testing/ | These helpers open the page, and read its words and pixels. The lists of moves that all tests share are in rules/moves.tests. |
| the top | app.stet is the page, and the other views are its parts. staging.stet and film.stet say what the picture shows, and dissection.stet works the pellet tray. |

A file's tests are beside it. Four subjects that span the page have test files of their own: keep_up,
natures, older_saves and secrecy. test/killed_browser.mjs kills a real browser.

To show something new about her, add it to `Notebook`, and rules/secrecy.stet has to prove that it gives
nothing away. A change to `Notebook`'s fields changes the fingerprints, and so ends the seasons in progress,
with the note, unless its JSON skips the field. rules/stretch.stet asks words/advice.stet for Morag's advice,
but she stays outside rules/ so that the compiler keeps the owl from her.

rules/choice.stet, rules/trip.stet, rules/owl_spec.stet, `stops_after` and `is_instruction` state some rules a
second time, for the claims. Retuning one means changing both, so don't merge them with the code.

The page uses Stet's look, icons, dialogs and data table. It leaves toasts, because a warning mustn't fade,
and tooltips, because each hint has to show on a touch screen too. It leaves tabs, since the chart and the
rows are read together, and shortcuts, since every control is a plain button. This copy of Stet has no part
for charts, so the chart is drawn by hand.
