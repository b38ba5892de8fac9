# Before the Coins Run Out

You ring a relative from a pay phone that has no display. Each of your nine coins buys 10, 15 or 20
seconds, and you try to drop the next one just before the line dies, while they gossip, ask tricky
questions and leave you in silence. The bill then sets felt time against real time, and estimates
what each kind of talk did to your inner clock.

    stet run --watch    # serves the page, and prints its address
    stet prove --thorough && stet test --thorough --scripts

Choose a relative. **Space** or the brass button drops a coin, and on the last coin it says goodbye.
You can also click the first coin on the shelf, while the dimmer ones wait their turn. **1**, **2**
and **3** pick replies. A call takes about two minutes.

Space drops a coin even when "Mute" or "Hang up" has the focus, and **Enter** works those two. While
the line is dead no coin can drop, and Space works whichever button has the focus.

While a coin runs, **Tab** and **Shift+Tab** go round the call's available controls, from the last to
the first and back, and void nothing. At any other time they can leave the page as usual.

It's written in Stet, whose pages are experimental. It has been tried only in Chromium.

## How it measures you

- Each coin pays for one activity, and in a call every activity gets each size of coin once.
- Each coin's talk has its own pace, chosen at random, so that counting lines is a poor clock.
- Dropping the next coin says that this one felt spent. Its felt time is what it bought, its real
  time is how long you waited, and the rest is wasted. A second press within a second is ignored.
- If the line dies first, the operator asks how long you thought you had left, and that comes off
  the felt time. It's your own word, given in hindsight, but leaving those coins out would hide
  every time that time flew.
- An activity's estimate is the median of its coins, as the felt length of a real minute. It's set
  against the mean of the three, so a habit of pressing early isn't blamed on any of them.
- Rank tests decide whether the bill reports no clear difference, a hint or a pattern. That's about
  the longest against the shortest, and says nothing of the third. The two have to be at least 2 s a
  minute apart. A pattern then needs a score (Mann and Whitney's z) of 2.8 or more. Short of that, a
  hint needs 1.5, and also 4.6 for all three activities together (Kruskal and Wallis's H). One call
  can give no more than a hint. Findings aren't saved, so earlier calls are judged by this rule too.
- This is a toy, and not a clinical test. If no activity affects you, about one comparison in ten
  still reports something, and about one pooled comparison in a hundred reports a pattern. Of 100,000
  such simulated players who looked after each of 20 calls, 6.6% were ever told of a pattern. If one
  activity moved them 20% one way and another 20% the other, 38% were told of one within two calls,
  80% within three and 96% within four.
- Leaving the tab or the window voids the running coin. All of it is billed as wasted, and you get a
  spare. A coin that you hang up on is billed, but not measured.
- You can't hang up once the last coin has dropped, even while the operator asks about it. Saying
  goodbye or answering ends the call. If that coin is voided, you can hang up until the spare drops.
- "Well timed" is out of the coins that were well timed, early or cut off, whether or not you answered
  the operator, and isn't shown if there are none. It leaves out void and hung-up coins, which still
  have their lines on the bill and their part in the totals of time.
- "Costliest talk" names the kind of talk with the most time wasted on its "well timed" and "early"
  lines, and gives that sum. Void and hung-up coins don't count, and a cut-off coin wastes nothing.
  One millisecond decides it. Two kinds that tie are both named, in the order Gossip, Questions,
  Silence, and the row is left out if all three tie, as they do when those lines waste nothing.
- That row is a comparison, so it's also left out until each kind has three readings on that same
  bill. Void, hung-up and unanswered coins aren't readings. Every kept bill has the row by the same
  rule, whenever it was saved, and an unfinished one counts the lines that it has.
- The browser saves each reading as it's made, and pools those of a caller's last 20 calls until
  they tell it to forget. Reloading leaves a call unfinished, and keeps its readings.

## Callers

- The first screen says who's calling, and its "Phone book" chooses, adds, renames and removes up to
  eight callers. Adding one chooses them. The choice outlasts a reload, and is the same in every tab.
- A new browser has one caller, "Me", who also gets any calls from before there was a phone book.
- A name has 1 to 20 characters once the spaces at its ends are trimmed, and differs from the others,
  ignoring case. Characters are counted as they're seen, so an accented letter or an emoji is one. A
  refusal says why, and changes nothing.
- "All your calls", "Your bills", the limit of 20 calls and "Forget my calls" are one caller's, whose
  name is shown. Forgetting clears their readings, their bills and the stories that they've heard,
  and is offered as soon as they have any of those.
- Removing a caller asks first, and deletes all that's theirs. If they were chosen, the earliest
  remaining caller is. The only caller can't be removed.
- A call and its bill's screen belong to whoever dialled, whatever another tab chooses or renames. If
  it removes them, the call still ends in a bill, which says that it wasn't saved. If it forgets
  their calls, this one is kept whole from its next reading or its bill.
- The phone book and the bills can't be opened during a call.

## Saving

- Any change to the phone book that's 2 seconds old outlasts a crash: readings, bills, stories,
  names, the choice of caller, forgetting and removing. The browser keeps a second copy for that, so
  after a crash the page may open with an older book for a moment, about a tenth of a second here.
- A limit: a crash can undo a change that's under 2 seconds old. And a change that's made in that
  first moment is made to the older book, which then stays.
- A limit: if the browser refuses the second copy (IndexedDB), the page isn't told, and a crash can
  undo the last minute of saves. Clearing the site's data, or closing a private window, erases it all.
- Whatever an older page saved carries over, and a tab that's still open on a page from before the
  second copy shares the same book. A limit: its saves get no copy until this page next saves.
- If what was saved can't be read, the page starts afresh, and the first screen says "The saved phone
  book couldn't be read, so this is a new one." until the new book is first saved. The damaged text
  is then set aside under "account.unread", and isn't repaired.
- A limit: damage that leaves a valid book, such as a changed letter in a name, isn't noticed.
- With storage full or blocked, calls go on as usual. The bill and the phone book's dialogs say that
  the browser couldn't save, even if it's only the second copy that has no room. "Mute" holds for
  that visit, with no warning.
- No notice covers a call's controls or the coin's seconds. Any that Stet raises by itself, even one
  of an error, is hidden while the call's screen shows.

## Bills

- "Your bills", on the first screen and beside a new bill, lists the caller's kept calls, newest
  first. Each opens as its whole bill and its own findings.
- A call is kept from its first reading, which gives it its date and its place in the list. One with
  no reading isn't listed.
- A call that hasn't reached its bill is "Unfinished", even if it's still going in another tab. It
  has its coins up to its last reading, and the totals and right answers of just those.
- A call from before there was a phone book is an "Earlier call", with findings and no bill.
- Once two listed calls have bills, finished or not, a chart shows each one's "Well timed" to the
  nearest percent, oldest first.

## Gossip

- Each relative has eight stories of their own, of four lines each. Names and details vary, and you're
  asked only about details that you heard in the same call.
- A story that was broken off goes on from its next line, when that caller next has gossip from that
  relative. It starts with a reminder of its topic, and keeps its names and details. A line counts
  once it has appeared, even on a void coin or in a call that isn't kept.
- No story begins twice for a caller until that relative has told them all eight. A new round then
  begins in a fresh order, with new names and details, and never with the story just told.
- Each relative's card says how many stories the caller has heard to the end, and stays at 8 in later
  rounds.
- A limit: one caller's overlapping calls in two tabs may repeat a story.

## The rules, and how they're checked

The *meter* is the part that times the coins, which the player never sees. A *reading* is one
measured coin's felt time and real time.

The proofs cover the rules, and not the page around them. So for every rule below, it's only tested
that the page passes on the right times and answers, shows the right figures, and saves and reloads
the phone book. No proof says that a save lasts.

**Paid time is used or wasted, in whole milliseconds.**
- Proved: each coin's used and wasted time add up to what it bought, and so do a bill's totals. Each
  line of the bill has its own coin's figures and timing, and nothing changes an earlier line.
- Proved: a press in time, or hanging up before the last coin, is billed as the time that passed. A
  coin that ran out is all used, unless the player leaves the tab before the meter notices.
- Proved: a press drops the next coin, if there is one, while a coin is running or the phone is
  waiting for one. A late or a double press drops none.

**Leaving the tab voids the running coin.**
- Proved: once the meter is told, the coin is void and all wasted, and a spare is given. A void coin
  never becomes a reading.
- Only tested: that the meter is told when the tab is hidden, the page is left or the window loses
  the focus. A page test can't go to another window, so it uses a fake one, and test/window_focus.py
  has a frame take the focus in Chromium, after presses of Tab.
- Only tested: that moving among the call's controls voids nothing. Tab and Shift+Tab are tried on an
  early coin and the last, and after the focused control has gone or been disabled.
- A limit: a key of the browser's own that takes the focus to its address bar, such as F6, is leaving.

**Nothing on screen can serve as a clock.**
- Proved: each pause that's chosen for the conversation differs by at least 400 ms from both of the
  two before it.
- Only tested: that the pauses fall into no longer cycle, that the conversation keeps to them, and
  that the text around it stays the same.
- Only tested: that counting lines is a poor clock. The time of a coin's first line, its second and
  so on varies by 18% or more, and pressing on any one of them is well timed for at most 35% of
  coins. That's with each relative, and a caller who replies at once or never.
- Checked in the source: the compiler lets only call.stet use the clock. A script searches for long
  or looping animations, and for timers and events' times outside that file. It allows one
  field, the phone book's, whose caret is set not to blink and is tested to be gone during a call.
- An accepted limit: counting lines still helps a little. A simulated inner clock times 35% of coins
  well. Also counting the lines gives up to 46%, and so does counting alone while taking a steady
  1.5 s over each reply.

**Activities are compared only after each has appeared several times.**
- Proved: the findings have a comparison exactly when each activity has three readings or more. A
  coin gives at most one reading, for its own activity.
- Proved: a bill names no "Costliest talk" until each kind has three readings on that bill, so never
  while its findings say that it's too soon to compare.

**Hanging up can't lose the last coin's reading.**
- Proved: with no coins left to drop, hanging up changes nothing, and otherwise it ends the call. If
  a call ends with every coin dropped, the last coin on the bill has a reading.
- Only tested: that "Hang up" is unavailable at just those times, by mouse and by keyboard.
- A limit: reloading or closing the page loses a coin that isn't yet played out, even the last.

**A void or hung-up coin changes neither figure of "Well timed".**
- Proved: the first figure counts the coins that were pressed in time with 85% or more used, and the
  second all but the void and hung-up ones. Both are the same with those coins taken away.
- Only tested: that the row is left out when the second is 0.

**"Costliest talk" is exactly the sum of the lines that it counts, and no talk has a larger sum.**
- Proved: the amount is the sum of "Wasted" on each named talk's well timed and early lines, and any
  other talk's sum is smaller. Once there are enough readings, it names one kind, or two in order,
  and none exactly when all three tie. The amount is above zero, and the named talks together never
  cost more than the bill's "Wasted". It's the same with any void, hung-up or cut-off coins taken
  away, so long as enough readings are left.
- Only tested: the row's words and place, on new, reopened and unfinished bills and on one that was
  saved before there was such a row, and that the figures around it are as they were.

**The estimates follow from what the player did.**
- Proved: a coin's felt time is what it bought, less any time that the player told the operator was
  left, down to zero. Its reading has that felt time and its real time.
- Proved: each estimate is the median of its own activity's readings, and its change from the mean of
  the three is rounded to the nearest percent. A hint or a pattern is about the longest and the
  shortest, which are at least 2 s a minute apart.
- Only tested: that "All your calls" gathers the readings of every call that the caller has kept,
  and that a reopened bill's findings use just its own.
- Only tested: whether a difference is called a hint, a pattern or neither. Of all 1,680 orders of
  one call's readings without ties, a tenth give a hint and none a pattern. Simulated players with
  18% noise check the rates of false reports after one, two and five calls, and that fewer than one
  in ten is ever told of a false pattern in 20. If one activity moves such a player 20% one way and
  another 20% the other, at least half get a hint from one call, three in four a pattern from three,
  and nine in ten from four.

**Each caller's last 20 calls are kept.**
- Proved: saving a call brings its unfinished entry up to date, or adds it if it's new. Adding drops
  the oldest call only if there were 20. Saving a finished call again changes nothing.
- Proved: an unfinished bill has the coins up to the last reading, and a finished one has them all.
- Only tested: that the page saves each reading at once and just once, even with two tabs, and says
  so if it can't. That calls from before the phone book become Me's.

**What's saved isn't lost without a word, beyond the limits under "Saving".**
- Only tested: test/crash.py kills a real Chromium 2 seconds after each kind of change, and finds the
  change when it opens the page again. It also checks the warning when the copy has no room. Page
  tests check that an older page's book carries over, even if it's saved after this page's, and that
  forgotten calls are gone from the copy too.
- Only tested: that a book that's cut off, isn't a book or breaks a rule is reported until a save
  works, and is set aside, and that a sound book or a new browser never is.

**One caller's calls never change another's readings, bills or stories.**
- Proved: saving a call or a line of gossip, forgetting and renaming each change one caller alone,
  and nobody if that caller has been removed. Adding, choosing and removing leave the others as they
  were. A new caller is never mistaken for a removed one, even with the same name.
- Only tested: that a call is saved for whoever dialled, and that each change is made to the newest
  saved book, with two tabs open too.
- A limit: if two tabs save within a few milliseconds, one change can be lost. A tab saves only when
  it's used or while its coin runs, and leaving it stops the coin.

**The phone book has one to eight callers, with different names.**
- Proved: adding goes ahead exactly when the name is allowed and there's room, and renaming when the
  name is allowed and the caller is still there. A refusal changes nothing.
- Proved: one caller is always chosen. The only caller can't be removed, and if the chosen one is,
  the earliest left is chosen. Forgetting leaves a caller just their name. Forgetting and removing
  go ahead only after a yes.
- Only tested: the reasons that are given, and that the yes was about that caller. Trimming, counting
  characters and ignoring case are left to Stet's `unicode`.

**A finished call's bill reopens with exactly the figures that it first showed.**
- Proved: a bill that's written out for saving reads back the same. Later calls neither alter nor
  drop a finished bill, unless it's the oldest of 20. A share in the chart is "Well timed" to the
  nearest percent.
- Only tested: that the page saves the bill that it shows, and draws it the same way again. So are
  the list, its dates, and which calls the chart has and in what order.

**No story begins twice for a caller until that relative has told them all eight.**
- Proved: a story that begins is one that hasn't begun in this round, and its lines then come in
  order. A new round starts only after the last line of the eighth, and with a different story. The
  count of stories heard goes up at a last line, as far as 8.
- Only tested: that the conversation says those lines, and that the page saves each as it appears and
  picks up from there. That a story keeps its names and details, that rounds have fresh orders, and
  that only details from the same call are asked about.

Dealing the coins, the conversation, the bill's stamp and headline, and the layout are only tested.
That includes, from 320 by 260 pixels up, that no control moves or is covered when the line dies.
It also includes, at four sizes, that a notice covers no control and is still there after the call.
test/shelf.py, which needs Python 3, reads screenshots of one call's nine shelves at 1280 by 800. It
checks that the coins are solid, that their numbers have a contrast of 4.5 or more, and that the
first is at least 1.7 times as bright as any other.
At that size, each coin's timing is tested to be beside its talk on a new and a reopened bill, and
test/bill_paper.py checks in screenshots that pointing at a line leaves the paper at its ends alone.
The sounds are played in a test, but nothing checks what they sound like.

## The code

In site/src, rules/ has the meter, the bill, the estimates, the rhythm, the phone book, its saved
calls and the rounds of stories. talk/ generates the conversation, from the stories in talk/stories/.
Neither has vars or views. call.stet joins them to the clock, window_events.stet listens to the
window, account.stet saves the phone book, crash_copy.stet keeps its second copy, and views/ draws.

With eight callers of 20 whole calls, the book and its copy take about 170 KB each, and a coin's
press with its save about 15 ms. A page from before the phone book can't read it, and says that it
can't save.

The page uses Stet's look, data table, tabs, dialogs, shortcuts and icons. The operator's card isn't
a `widgets/dialog`, since that's modal: the coin and "Hang up" have to stay in reach, and a late
click mustn't dismiss or answer it. The callers are a plain list of buttons and not a data table,
since they have no columns. The charts are plain SVG, as Stet has no part for them here.
