# Reviews

## 2027-01-09, of 62d9ab8

One bug was found, and it takes two tabs. None was found in the owl's rules or in "Keep this up".

### What was tried

All of this was on the built site, in Chromium, but for the counts over many seeds.
- 24 seasons of random presses, six of each nature, with 445 moves, 123 warnings and reloads along the
  way. The warning always agreed with the weight, and no press of "Keep this up" ran past one. No pellet
  held a white mouse that she hadn't taken, and each season made one row in the book.
- Double clicks on taking her in, bringing her back, the door, starting over and "Keep this up", at six
  window sizes from 320 px up. Holding Enter on the main button.
- Two tabs, storage that's full and then has room, storage that's blocked, a save or a book that's cut
  short, and a save with another seed or nature written into it.
- Starting over from page 16 of the notebook, and a season that warnings stretch to 202 nights.
- The book's counts of nights, with 2 to 4 mice in plain sight and then 1 to 4 behind the screen, for 1,000
  seeds of each nature. They hold. So do README.md's figures for following Morag, over 5,000 seeds.

### Bugs

**1. A "Start over?" that was left open erases a different owl's season, while saying that she stays in the
book.**
- Input: in tab A, press "Take her in", "Keep this up" until the frost, and "Wait for spring". Press "Take in
  another owlet", and leave the question open. Open the game in tab B, take in another owlet there, and
  press "Keep this up" six times, which reaches night 22. Go back to tab A, and press "Yes, start over".
- Right answer: the second owl's season isn't lost on the strength of a question about the first. README.md
  says that no saved season is dropped without a word, and the word for an unfinished one is "This owl's
  season will be forgotten."
- What it did: tab A had heard of the new owl, and showed "Night 22 of 40" behind the question. But the
  question still read "Her notebook will be put away, but she stays in the ringing book." After "Yes", both
  tabs were on night 1 of a third owl. The second was neither in the book nor anywhere in the storage.
- "Open the door?" does the same. Leave it open in tab A, start over in tab B and play to night 12. "Open
  it" in tab A then lets out the new owl, whom it never asked about.

### For the owner to decide

These follow the tickets or README.md, but could hurt a player.

1. **"Keep this up" often costs a slow owlet her wild ending, and the page gives no hint of it.** A press
   doesn't stop when Morag's advice changes. The player below asks her on every evening that they see, and
   does as she says. These are the wild endings in 100 seasons, over at least 1,000 seeds.

   | The player presses | Steady | Clingy | Slow | Quick |
   |-|-|-|-|-|
   | Only "Let the night pass" | 97 | 97 | 96 | 97 |
   | "Keep this up" when the plan is last night's | 98 | 97 | 62 | 97 |
   | Only "Keep this up" | 97 | 67 | 24 | 32 |

   The second row is the use that the ticket describes. On the page, a slow owlet with seed 4 or 5 ends
   "She has no use for you" by the first row, and "She still comes for dinner" by the second. Should a press
   also end when Morag has something new to say?
2. **Starting over during the winter's film leaves the season out of the book,** though its ending is already
   settled and saved. The question does say that the season will be forgotten.
3. **The book's signs can name the wrong nature.** On just the plan that they suppose, 44 steady owlets in
   1,000 master the lure in six nights, which is a quick one's sign.
4. **A good hunter can be told that she "hasn't learned to do without the shelf".** Of 2,000 steady owlets
   raised as Morag says, 60 got that ending, and 42 of those had come on only 4 to 6 of the last 30 nights.
5. **Opening a pellet in another tab puts back last night's plan in this one.** "1 mouse" and "Stay away"
   were picked, and went back to 3 mice and the screen with no note.

One small slip of wording: a rescue in April gives "She has been back in the aviary since Late spring."
It took seed 40, an untaught owl let out on night 40, and 57 waits with 2 mice.

## 2027-01-09, of 800ec11

This one looked where the review above didn't. One new bug was found, and it takes a browser that's killed.
The code hasn't changed since that review, so its bug is still open.

### What was tried

All of this was on the built site, in Chromium, but for the counts over many seeds.
- Quitting the browser and killing it, and then opening it again. A tab that comes back by the Back button,
  or after being frozen, once another tab has played. Plain HTTP under a name other than localhost.
- Seasons played on real builds of 9c02cb5, 262cad6, 525e3c5 and 9927066. Each opens today with the same
  ending, and is entered in the book. A tab left open on one of the last three didn't harm a newer season.
- Morag's words against the notebook, and the endings that follow, in 8,000 seasons. A quarter did just as
  she said, half stayed near once the owl was free, and a quarter strayed from her plan at random.
- A drag that leaves the pellet tray, sorting by grams, and a rescue by keyboard alone. A book of 121 owls at
  320 px, a phone on its side, high contrast, a processor six times as slow, and a warning that comes while
  a dialog is open.

### Bugs

**1. If the browser is killed, the season silently goes back many nights, and a finished one leaves the book.**
- Input: in a new browser profile, press "Take her in". Press "Keep this up" ten times, about 2.5 seconds
  apart, and then "Wait for spring". The visit says "She's staying", and the book has her row. Wait ten
  seconds, kill the browser's processes with SIGKILL, as a force quit does, and open the game again. Reduced
  motion was on, so there were no films.
- Right answer: the spring visit and her row, or else a word that something was lost. README.md says that
  the game is saved after every move, that a season opens with the nights and ending that it last had or not
  at all, and that every season that reaches its spring visit is in the book. The only time that it allows
  for going back is when there's no room to save, and the page then says so.
- What it did: it opened on "Night 6 of 40", with an empty book and no note.
- A season on night 22 also went back to night 6, when the kill came 2, 10 or 30 seconds after its last
  move. After 70 seconds nothing was lost, and nor was anything on a normal quit or SIGTERM.

### For the owner to decide

These are all about what the page tells the player. No written rule forbids them.

1. **Morag can say "I think that she's done with us" of an owl who will end tame.** Seed 5, steady: 4 mice, in
   plain sight and the lure on nights 1 to 4. Then 3 mice and the screen, with crickets to night 10 and live
   mice to night 20. Open the door, and put out 1 mouse from behind the screen. On night 40 she says it
   unasked, right under "Calls out for you". Leave then, and the ending is "She's so pleased to see you".
   For a player who follows her but keeps to the screen after release, 218 of the 1,056 owls that she said
   it of ended tame. For one who always follows her, none did.
2. **"Feed her well tonight" can't be done with mice alone, and the warning doesn't say so.** Seed 4: put out
   4 mice and stay away from night 1. She takes none, and falls to 253, 232 and 213 g. Behind the screen,
   4 mice bring five warnings in a row. All the while the hint for 4 mice says "She'll put on weight", and
   Morag, who would say to let her see you, is silent beside a warning. The only clues are the report's
   "didn't dare" and the hints for where you'll be.
3. **Morag may never mention the last night for the door.** Seed 4: spend 39 nights on 4 mice in plain sight.
   On night 40 she says only "Get behind the screen", and a night spent that way shuts the owl in until spring.
4. **Morag says "She won't practice on a full stomach" of an owl who has just practiced.** Seed 0, steady: do as
   she says for eight nights, and ask her. The report above it reads "She pounced 3 times at the crickets,
   without a miss." In 2,000 seasons of following her she said it 4,480 times, always after a night of
   practice. One mouse fewer is still good advice.
