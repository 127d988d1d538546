# Reviews

## 2027-01-09, at 99d2eeb

**Tried.** I read all of the code, and drove the page, mostly in Chromium: repeats with locks, absences
and a mark in either half, foul trouble, Undo's key under a form, full storage, odd names, files that
were empty, cut short or doubled, a phone's screen, and a card printed on two sheets. Through the rules
I ran several thousand foul-trouble replans, 400 generated teams, and 80,000 repeats of the example with
changed limits, Sit locks and absences. I saw no panic, and nothing that broke a proved rule.

### Bugs, worst first

Each starts from the example, and was seen on the page.

1. **The card says that a player sits, and then sends her in.**
   - Input: lock Mbeki to sit Q1 10:00–Q4 0:00, and open Sub card.
   - Right: the card is what the bench follows, so it mustn't contradict itself. README.md gives it such
     a line when a Sit lock "has her on the bench", and this plan doesn't keep her there.
   - Seen: the heading says "Kit Mbeki sits for the rest of the game". The lines put her in at Q1 5:00,
     Q2 6:00 and Q3 5:00, and nothing on the card warns of that. With Reyes locked to sit the first half
     instead, the copied card says "Maya Reyes may return at Q3 10:00", and lists her among the starters.

2. **A repeat picks a stand-in who leaves a role missing, while one who'd fill it sits.**
   - Input: mark Whitaker and then Novak out from Q3 10:00. Lock Okafor to sit Q4 10:00–0:00, and Lind
     to sit Q4 5:00–0:00. Repeat the first half.
   - Right: Brooks plays Q3 10:00–9:00. README.md says that an open place "goes to whoever on the bench
     fills the most roles". Putting her in for Nair by hand clears the alert, and adds no other.
   - Seen: Nair, a third ball handler, stands in for that minute, and "Needs a rebounder Q3 10:00–9:00"
     is listed. The first half has no such flaw. Brooks sits, and ends on 21 of her 22 minutes.

3. **A player in foul trouble has her later minutes changed for nothing.**
   - Input: mark Mbeki and then Lind out from Q1 10:00. Reyes now plays Q3 10:00–3:00 and Q4 10:00–4:00
     in the second half. Mark her out from Q1 5:00, back at Q3 10:00.
   - Right: her second half is as it was. README.md says that she "isn't given back" minutes, and that her
     later ones "only change to keep a lock or mend a flaw". If she's first locked to sit Q4 4:00–0:00,
     the same step leaves her second half alone, and gives the very same single alert.
   - Seen: she gains a new stint, Q4 2:00–0:00. Likewise, with Mbeki and then Whitaker out from Q1 10:00,
     sitting Brooks from Q2 5:00 until Q3 10:00 stretches her Q3 10:00–5:00 to Q3 4:00, though there's a
     plan with no flaw that doesn't.

4. **Undo forgets, without saying so.**
   - Input: remove Mbeki. On the "Played until" flag, press Right 39 times and Left 39 times, and do that
     three times over. Then press Ctrl+Z until Undo is disabled.
   - Right: Mbeki is back. README.md says "Ctrl+Z undoes any change until the page is reloaded".
   - Seen: Undo stops after 200 steps, with the mark at Q4 6:00 and Mbeki gone for good.

5. **The card calls a player by a suffix.**
   - Input: rename Reyes "Marcus Reyes Sr", Whitaker "JOE WHITAKER JR." and Mbeki "Kit Mbeki jr.". Copy the card.
   - Right: their surnames, as for "Jr", "Jr." and "Sr.".
   - Seen: "#14 Lind for #11 JR.", "#1 Nair for #3 Sr" and "#44 jr.".

6. **After a repeat, the card counts a flaw that's been played as still to come.**
   - Input: mark Reyes out from Q3 5:00, reload, and repeat the first half.
   - Right: 1 problem, the missing ball handler in Q4 6:00–3:00.
   - Seen: "The rest of the game still has 2 problems". The other is Q2 6:00–3:00, before the mark.

### For the owner to decide

README.md allows each of these, but they could hurt.

- **A repeat can end the game with two on the floor.** Mark Nair, Whitaker, Lind and Cole out from
  Q3 10:00, and the plan is never more than one short. Repeat, and it's three short for Q4 2:00–0:00.
  Should a repeat spread its holes, as Mark out does?
- **A repeat copies a spell of foul trouble.** Mark Reyes out from Q2 7:00, back at Q3 10:00, and repeat.
  She also sits Q4 7:00–0:00, and falls from 24 minutes to 18. Should the form warn of that?
- **A stand-in can lose the rest between her own stints.** Mark Haddad out from Q3 10:00, and repeat.
  Whitaker goes 11 minutes without rest, while Lind, a rested shooter, sits. Should it look ahead?
- **A repeat goes by the mark alone.** With the playhead at Q4 5:00 and the mark at the tip, "Replan from"
  opens at Q4 5:00, but a repeat rewrites Q3. A coach who keeps time by the playhead loses her record,
  unless she undoes it.
- **One replan can miss what a second finds.** Mark Reyes out from Q2 8:00, and Nair from Q2 5:00. Lind has
  two runs that are too long. "Redraw the plan" then mends both, with no more minutes short of a role.
- **Opening a file replaces the game without asking,** unlike "New team". Undo brings the old game back,
  but not after a reload.
