# Basketball Minutes Planner

A game-clock chart on which a college coach plans who is on the floor in each minute. It lists every
lineup, checks that each can fill the required roles, shows who goes too long without rest, and
totals minutes for players and pairs. It runs in the browser with no server, and saves there.

It's written in Stet, whose pages are experimental, and has only been tried in Chromium.

    stet run --watch    # serves it at http://127.0.0.1:8080
    stet prove          # proves the claims
    stet test           # runs the tests, some of them in Chromium

## Using it

The page opens on an example that has two flaws to mend. To enter your own players, choose **⋯ → New team**.

- **Drag the edge of a stint,** and the substitute's edge moves with it. Drag its middle to slide all
  of it, as far as it can go without opening a hole. The arrow keys do the same, and Escape abandons a drag.
- **Click a stint** to hand it to someone else. **Click or drag in a gap** to add one, and **click a
  red hole** to fill it. The menu says what each choice would cost.
- **Click the clock** to see who fills which role at that minute.
- **Mark out** takes a player out from a given minute, redraws the rest of the game, and opens the
  substitution card to print or copy. **Replan** does that with nobody out, and can draft a whole game.
- **Click a name** to set that player's roles, minute limit and longest run. **Setup** has the required
  roles, and halves or quarters. Ctrl+Z undoes any change until the page is reloaded.

## The rules that it keeps

These are proved, of the code in site/src/rules:

- **Five on the floor, or a hole.** No plan has more than five in any minute, or plays someone after
  they're out, even one that's read from a file. The list of holes covers just the minutes that have
  fewer than five, and says how many are missing.
- **One player, one role.** Nobody is given two roles in a lineup, or one that they don't know. No
  other way of matching players to roles would fill more of them.
- **A replan leaves elapsed time untouched,** and changes nobody's roles or limits.
- **A replan never exceeds a minute limit.** A player who passed theirs before the replan's minute
  plays no more. It only leaves a place open if everyone on the bench is out or has no minutes left.
- **Both edges move.** Moving a substitution puts both players' edges at the new time, and changes
  nobody else's minutes. It opens no hole if it has two players, and only stops short where it can't go on.
- **Rest.** A minute counts as overdue just when the player has played it and their whole longest run
  before it, in the same half.
- **The card** has a line, in order, for every minute from its start at which the players change, with
  who is then on the floor.

These are only tested:

- That a replan is a good one: that it fills roles, rests players and changes little. It's a search
  with a fixed seed, and may miss the best plan. Whatever it leaves wrong is listed under "Needs attention".
- That a replan leaves no more open places than any plan must. That's compared with an exact bound on
  generated teams.
- Who is paired with whom, that following the card's swaps gives the planned lineups, and sliding a whole stint.
- The totals, the list of lineups, the alerts, and all that the page draws or does, including that it
  passes the right player and minute to the rules.

## Where the brief was silent

- Time is in whole minutes, the game has 40 of them, and there's no overtime. A team has up to 15 players.
- Halftime and any minute on the bench count as rest. The break between quarters doesn't.
- The coach may drag a player past their limit or their longest run, and the page flags it. Only a
  replan is bound by limits. It would rather leave a hole than break one, and rather tire a player
  than leave a role unfilled.
- "Elapsed" is whatever comes before the minute that a replan starts from. The chart can still be
  edited there by hand, to correct the record.
- When several players change at once, those with the most roles in common are paired.
- If a versatile player could fill either of two missing roles, they take their main one, and the
  other is reported with the reason.
- Bringing back a player who was out gives them no minutes until the coach or a replan does.
- The browser keeps one game, which its tabs share. A change in one tab clears Undo and closes any
  dialog in the others.

## The code

site/src/rules has the rules, with no vars or views. session.stet holds the open game, chart/ draws
and edits it, reports/ has the tables, and dialogs/ has the forms and the card. For a replan,
search.stet proposes a plan, and replan.stet follows it only as far as the rules allow.

The page uses Stet's look, data_table, sortable and its dragging, undo, uploads, icons, dialog, menus,
tabs, toasts, tooltips and shortcuts. It leaves these parts:

- **range_slider,** since a stint's edge is tied to an edge in another row, and stints merge and vanish as it moves.
- **data_table for the chart and the card.** The chart is a drawing, and the card is a list to print,
  whose order mustn't be changed.
- **panes,** since the chart always needs all the width that there is.
