# The Owl Who Should Leave

A small game about raising an orphaned barn owl until she has no use for you. You have forty nights
before the frost. Each evening you choose how many mice go on the shelf, how much of you she sees,
and what she practices on. From the twelfth night you can open the door, and after that you have only
the shelf and her pellets to go by. Drag across a pellet to find the bones. Then the winter passes,
and a spring visit finds one of five endings.

Morag, the warden, will advise you if you ask. A press on the picture or the main button skips a
night's film. The game is saved in the browser after every move.

    stet run --watch    # serves it at http://127.0.0.1:8080
    stet test           # needs Node 22.15 or later, and Chromium
    stet prove
    stet release        # writes the site to site/dist

It's written in Stet, whose pages are experimental. It has been tried only in Chromium. The owl is a
game's owl, and no guide to caring for a real one.

## Its rules

The proofs are about site/src/rules/, and about calls that return. Nothing about the page itself is
proved.

**She chooses where to feed from her hunger and her own remembered successes.** The choice is given
nothing but her hunger, her memory and the places still open to her that night.
- Proved: it picks the place with the strongest pull, and she flies nowhere else. She rests only when
  she's full or nowhere seems worth it, and never when she's starving with somewhere left to try.
- Only tested: how a pull is worked out from her memory, and what each trip adds to that.

**Every pellet contains only prey that she really ate, and no meal appears twice.**
- Proved: each meal in a pellet is one of those that her weight is made of, and no meal is in one
  pellet twice, or in two pellets.
- Only tested: that her meals are just what she caught or took, and that the tray and the notebook
  show a pellet's contents rightly.

**If her weight falls too low, you're always warned, and can bring her back.** Too low is under 260 g.
- Proved: the notebook marks just those mornings as warnings, even when she's free, since she always
  tries the shelf, and its scale, before she gets that light. Skipping through the winter stops at the
  first one, and spring doesn't come while she's underweight. Bringing her back is then always
  allowed, and leaves her in the aviary at 295 g or more. The first warning comes before she's so weak
  that it's the only move left, and she never falls to 200 g.
- Only tested: that the page draws the warning and its button, and brings them into view.

**The fields are harder than the shelf, but improve with effort.**
- Proved: no strike in a field has more than a 65% chance. A trip never lowers her chances, and
  teaches her that field, up to a limit, even if she catches nothing.
- Only tested: that this adds up to a fair game. Simulated volunteers who wean her at the right pace,
  or do just as Morag says, get a wild owl in at least nine seasons of ten. Those who dote, overfeed,
  hurry or never open the door get the other endings.

**Once she's free, only shelf visits and pellets tell how she's doing,** until the spring.
- Proved: a notebook entry holds no trip to a field, and has her weight and manner on just those
  nights when she came to the shelf.
- Only tested: that the film, the report and the chart show no more than that.

## What the brief left open

- Her weight can be read after release because the shelf stands on a scale.
- Under 225 g, bringing her back is the only move. She can't die. Nursing her costs a few nights and
  makes her fonder of you, and after the frost it means that she stays in until spring.
- A bare shelf doesn't count as untouched. Five untouched nights in a row let you leave early.
- The winter is played night by night by the same rules, except that hunting is harder, and neither
  her skill nor her feeling for people changes unless she's nursed. She goes on learning the fields.
- She counts as wild if she's free, doesn't wait for people, and came to the shelf on at most three of
  the last thirty nights. So a wet March can make a lodger of a good hunter.
- A save is a seed and a list of moves. Changing a number in the rules changes how old saves play out.

## The code

In site/src/, rules/ has the game, with no vars or views. words/ turns it into sentences and advice,
and art/ draws on the canvas. staging.stet and film.stet say what the picture shows, game.stet holds
the state, and the other files are the page's parts.

It uses Stet's look, icons, dialogs and data table. It leaves toasts, because a warning mustn't fade,
and tooltips, because each hint has to show on a touch screen too. It leaves tabs, since the chart and
the rows are read together, and shortcuts, since every control is a plain button. This copy of Stet
has no part for charts, so that's drawn by hand.
