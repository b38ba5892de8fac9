# Before the Coins Run Out

This web page shows you which kinds of talk stretch or shrink your sense of time. You ring a relative
from a pay phone that has no display. Each of your nine coins buys 10, 15 or 20 seconds, and you try
to drop the next one just before the line dies, while they gossip, ask tricky questions and leave you
in silence. The bill then sets felt time against real time. It's a toy, and not a clinical test.

## Start it and make a call

The page is written in Stet, whose pages are experimental, and it has been tried only in Chromium.
Run this in the project's folder, and open the address that it prints:

    stet run --watch

**Space** or the brass button drops a coin, and on the last coin it says goodbye. You can also click
the first coin on the shelf, while the dimmer ones wait their turn. **1**, **2** and **3** pick
replies. A call takes about two minutes, and this one needs no skill:

1. Click "Call Aunt Dot", and stay on that tab.
2. Press Space to drop a coin, and let it run out without replying.
3. When the operator asks how many seconds you thought you had left, click "None".
4. Repeat steps 2 and 3 until all nine coins have gone.

The bill is stamped "Carried away", and has nine lines marked "cut off". Its totals are:

    Used                          135.000 s
    Wasted                          0.000 s
    Total paid                    135.000 s
    Felt against real   135.000 / 135.000 s
    Well timed                       0 of 9

Beside it, the findings say "No kind of talk clearly moved your inner clock." Now click "Make another
call", and try to beat the operator.

## What is proved, and what is only tested

Each of the page's rules is given once below, under the way that it's checked. This runs all the
checks, whose scripts need Python 3 and Chromium:

    stet prove --thorough && stet test --thorough --scripts

The proofs cover the rules, and not the page around them. So even for a proved rule, it's only tested
that the page passes on the right times and answers, shows the right figures, and saves and reloads
them. The *meter* is the part that times the coins, which the player never sees. A *reading* is one
measured coin's felt time and real time, and the *findings* are what some readings say.

### Coins

Proved:
- A press drops the next coin, if there is one, while a coin is running or the phone is waiting for
  one. A late press drops none, and a second press within a second is ignored.
- A press in time, or hanging up, is billed as the time that passed, and the rest is wasted. A coin
  that ran out is all used, unless the player leaves the tab before the meter notices.
- Each coin's used and wasted time add up to what it bought, in whole milliseconds, and so do a
  bill's totals. Each coin has a line with its own figures and timing, which nothing later changes.

Only tested:
- Each coin pays for one kind of talk, and in a call every kind gets each size of coin once.

### Leaving the tab

Proved:
- Once the meter is told that the player has left, the running coin is void and all wasted, and the
  player gets a spare.

Only tested:
- The meter is told when the tab is hidden, the page is left or the window loses the focus. Page
  tests use a fake window for the last, and test/window_focus.py has a frame take the focus.

Limit:
- A key that takes the focus to the browser's address bar, such as F6, counts as leaving.

### Hanging up

Proved:
- Hanging up ends the call, unless the last coin has dropped. Then it changes nothing, even while the
  operator asks about that coin, and saying goodbye or answering ends the call. If that coin is
  voided, the player can hang up until its spare drops.
- If a call ends with every coin dropped, the last coin on its bill has a reading.

Only tested:
- "Hang up" is unavailable just when it would change nothing, by mouse and by keyboard.

Limit:
- Reloading or closing the page loses a coin that isn't yet played out, even the last.

### Keys

Only tested:
- Space drops a coin even when "Mute" or "Hang up" has the focus, and Enter works those two. While
  the line is dead, Space works whichever button has the focus. A held key acts once, apart from Tab.
- While a coin runs, Tab and Shift+Tab go round the call's available controls, from the last to the
  first and back, and void nothing. That holds on the last coin too, and after the focused control
  has gone or been disabled. At any other time they can leave the page as usual.

### Nothing on screen is a clock

Proved:
- Each pause that's chosen for the conversation differs by at least 400 ms from both of the two
  before it.

Only tested:
- The pauses fall into no longer cycle, the conversation keeps to them, and the text around it stays
  the same.
- Each coin's talk has its own random pace. The time of a coin's first line, its second and so on
  varies by 18% or more, and pressing on any one of them is well timed for at most 35% of coins.
  That's with each relative, and a caller who replies at once or never.

Checked in the source:
- The compiler lets only call.stet use the clock. test/nothing_loops.sh searches for long or looping
  animations, and for timers and events' times outside that file. It allows one field, the phone
  book's, whose caret is set not to blink.

Limit:
- Counting lines still helps a little, either alongside an inner clock or alone while taking a steady
  time over each reply.

### Readings and findings

Proved:
- Dropping the next coin says that this one felt spent, so its felt time is what it bought and its
  real time is how long the player waited. If the line dies first, the time that they tell the
  operator was left comes off the felt time, down to zero. That's hindsight, but leaving those coins
  out would hide every time that time flew.
- A coin gives at most one reading, for its own kind of talk. A void or hung-up coin gives none, and
  nor does a cut-off one if the operator isn't answered.
- The findings compare the kinds of talk exactly when each has three readings or more.
- A kind's estimate is the median of its own readings, as the felt length of a real minute. Its
  change is measured from the mean of the three, to the nearest percent, so a habit of pressing early
  isn't blamed on any of them.
- A hint or a pattern is about the longest and the shortest, which are at least 2 s a minute apart.

Only tested:
- Rank tests choose among no clear difference, a hint and a pattern. A pattern needs a score (Mann
  and Whitney's z) of 2.8 or more. Short of that, a hint needs 1.5, and also 4.6 for all three kinds
  together (Kruskal and Wallis's H). The headline names the two kinds, and says nothing of the third.
  Findings aren't saved, so past calls are judged by this rule too.
- One call can give no more than a hint. Of the 1,680 orders that its readings can have without
  ties, a tenth give one.
- Simulated players with 18% noise are tried after one, two and five calls. If no talk affects them,
  about one comparison in ten still reports something, and about one pooled comparison in a hundred
  reports a pattern. Fewer than one such player in ten is ever told of a pattern in 20 calls.
- If one kind moves such players 20% one way and another 20% the other, at least half get a hint from
  one call, three in four get a pattern from three, and nine in ten from four.

### "Well timed" and the stamp

Proved:
- "Well timed" counts the coins that were pressed in time with 85% or more used. It's out of those
  that were well timed, early or cut off, whether or not the operator was answered. Void and hung-up
  coins change neither figure, though they have their lines and their part in the totals of time.

Only tested:
- The row is left out if it would be out of 0.
- The stamp goes by more than half of those same coins: "Speaking clock" for well timed, "Itchy
  fingers" for early, "Carried away" for cut off, and otherwise "Only human". With fewer than three
  such coins it's "Wrong number?".

### "Costliest talk"

Proved:
- It names the kind of talk with the most time wasted on its "well timed" and "early" lines, and gives
  exactly that sum, so one millisecond decides it. Two kinds that tie are both named, in the order
  Gossip, Questions, Silence. None is named if all three tie, as when those lines waste nothing.
- Short of that three-way tie, it's given exactly when each kind has three readings on that same
  bill. So it's never given while the bill's findings say that it's too soon to compare.
- The sum is above zero, and the named kinds together never cost more than the bill's "Wasted".
  Void, hung-up and cut-off coins have no say in it, except that a cut-off one can be a reading.

Only tested:
- The row has the right words and place, and leaves the figures around it alone. Every kept bill has
  it by the same rule, whenever it was saved, and an unfinished one counts the lines that it has.

### Kept calls and "Your bills"

Proved:
- Saving a call brings its unfinished entry up to date, or adds it if it's new. A caller's last 20
  calls are kept, and a finished bill is never altered, or dropped unless it's the oldest of 20.
- An unfinished bill has the coins up to the last reading, and a finished one has them all.
- A bill that's written out for saving reads back the same.
- A share in the chart is a bill's "Well timed" to the nearest percent.

Only tested:
- Each reading is saved as it's made, and just once, even with two tabs. A call is kept from its
  first reading, which gives it its date and its place in the list. One with no reading isn't listed.
- "All your calls" pools the readings of the caller's kept calls. "Your bills", on the first screen
  and beside a new bill, lists those calls, newest first. Both show the caller's name.
- Each call opens as its whole bill, just as it first showed, with findings from its own readings.
- A call that hasn't reached its bill is "Unfinished", whether the page was reloaded or it's still
  going in another tab. It has the totals and right answers of just the coins that it lists.
- A call from before there was a phone book is an "Earlier call", with findings and no bill.
- Once two listed calls have bills, finished or not, a chart shows their shares, oldest first.
- Neither the bills nor the phone book can be opened during a call.

### Callers

Proved:
- The phone book has one to eight callers, and one of them is always chosen. Adding one chooses them.
- A name has 1 to 20 characters once the spaces at its ends are trimmed, and differs from the others,
  ignoring case. Adding goes ahead exactly when the name is allowed and there's room, and renaming
  when it's allowed and the caller is still there. A refusal changes nothing.
- Forgetting clears a caller's readings, bills and stories, and leaves just their name. Removing
  deletes all that's theirs, and if they were chosen, the earliest remaining caller is. The only
  caller can't be removed. Forgetting and removing go ahead only after a yes.
- Saving a call or a line of gossip, forgetting and renaming each change one caller alone, and nobody
  if that caller has been removed. Adding, choosing and removing leave the others as they were. A new
  caller is never mistaken for a removed one, even with the same name.

Only tested:
- The first screen says who's calling, and its "Phone book" chooses, adds, renames and removes
  callers. The choice outlasts a reload, and is the same in every tab.
- A new browser has one caller, "Me", who also gets any calls from before there was a phone book.
- A refusal says why. Characters are counted as they're seen, so an accented letter or an emoji is
  one. Counting, trimming and ignoring case are left to Stet's `unicode`.
- "Forget my calls" is offered as soon as a caller has anything to forget. A yes applies to the
  caller who was asked about.
- A call and its bill's screen belong to whoever dialled, whatever another tab chooses or renames. If
  it removes them, the call still ends in a bill, which says that it wasn't saved. If it forgets
  their calls, this one is kept whole from its next reading or its bill.

### Gossip

Proved:
- No story begins twice for a caller until that relative has told them all eight. A new round starts
  only after the last line of the eighth, and never with the story just told.
- A story's four lines come in order, so one that was broken off goes on from its next line.
- The count of stories heard goes up at a last line, as far as 8, and stays there in later rounds.

Only tested:
- Each relative has their own eight stories, and their card shows the caller's count. The
  conversation says the stories' lines, and each round has a fresh order, names and details.
- A line is saved once it has appeared, even on a void coin or in a call that isn't kept. The story
  picks up when that caller next has gossip from that relative, with a reminder of its topic and the
  same names and details.
- The player is asked only about details that they heard in the same call.

Limit:
- One caller's overlapping calls in two tabs may repeat a story.

### Saving

No proof says that a save lasts. These are only tested:
- Each change is made to the newest saved book, so two tabs keep each other's changes.
- Any change to the phone book that's 2 seconds old outlasts a crash, because the browser keeps a
  second copy. test/crash.py kills a real Chromium after a reading, a bill, a story, and adding,
  choosing, renaming, forgetting and removing. Forgotten calls are gone from the copy too.
- Whatever a past page saved carries over, even if it's saved after this page's book. A tab that's
  still open on a page from before the second copy shares the same book.
- If what was saved is cut off, isn't a book or breaks a rule, the page starts afresh. The first screen
  says "The saved phone book couldn't be read, so this is a new one." until a save works. The damaged
  text is then set aside under "account.unread", and isn't repaired. A sound book or a new browser
  gets no such warning.
- With storage full or blocked, calls go on as usual. The bill and the phone book's dialogs say that
  the browser couldn't save, even if it's only the copy that has no room. "Mute" holds for that
  visit, with no warning. Blocked storage has only been tried by hand.

Limits:
- A crash can undo a change that's under 2 seconds old.
- After a crash, the page may open with an older book for a moment. A change that's made in that
  moment is made to the older book, which then stays.
- If the browser refuses the copy (IndexedDB), the page isn't told, and a crash can undo the last
  minute of saves.
- Clearing the site's data, or closing a private window, erases everything.
- If two tabs save within a few milliseconds, one change can be lost. A tab saves only when it's used
  or while its coin runs, and leaving it stops the coin.
- The saves of a page from before the copy get none until this page next saves. A page from before
  the phone book can't read the book, and says that it can't save.
- Damage that leaves a valid book, such as a changed letter in a name, isn't noticed.

### Layout and sound

Only tested:
- From 320 by 260 pixels up, no control moves or is covered when the line dies.
- No notice covers a call's controls or the coin's seconds, which is tried at four sizes. Any that
  Stet raises by itself, even one of an error, is hidden during the call and is still there after it.
- At 1280 by 800, each coin's timing is beside its talk on a new and a reopened bill, and pointing at
  a line leaves the paper at its ends alone (test/bill_paper.py).
- At that size, the coins on all nine of a call's shelves are solid, their numbers have a contrast of
  4.5 or more, and the first is at least 1.7 times as bright as any other (test/shelf.py).
- "Mute" outlasts a reload, and is the same in every tab. The sounds are played in a test, but nothing
  checks what they sound like.

Known blemish:
- When a row of "Your bills" is pointed at, a dark block sticks out at each end of its highlight.

### Figures that were measured only once

No test gives these, so a later change may have moved them.
- Of 100,000 simulated players whom no talk affected, and who looked after each of 20 calls, 6.6% were
  ever told of a pattern. Of those who were moved 20% each way, 38% were told of one within two calls,
  80% within three and 96% within four.
- A simulated inner clock with 18% noise timed 35% of coins well. The test of counting lines takes its
  bound from this.
- After a crash, the older book showed for about a tenth of a second.
- With eight callers of 20 whole calls, the book and its copy took about 170 KB each, and a coin's
  press with its save took about 15 ms.

## The code

All of it is in site/src.
- rules/ has the rules, with their claims and plain tests. talk/ generates the conversation, from the
  stories in talk/stories/. Neither has vars or views.
- call.stet joins those to the clock, call_keys.stet hears a call's keys, and window_events.stet
  listens to the window.
- account.stet changes the phone book, and its parts in account/ save and recover it.
- app.stet chooses the screen, and views/ draws it. app.tests clicks about the whole page at random.
- page_tests/ has a file for each topic. The tests share the steps in player.tests, and the texts
  that past pages saved in past_saves.tests.

The page uses Stet's look, data table, tabs, dialogs, shortcuts and icons. The operator's card isn't
a `widgets/dialog`, since that's modal: the coin and "Hang up" have to stay in reach, and a late
click mustn't dismiss or answer it. The callers are a plain list of buttons and not a data table,
since they have no columns. The charts are plain SVG, as Stet has no part for them here.
