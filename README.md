# Before the Coins Run Out

You ring a relative from a pay phone that has no display. Each of your nine coins buys 10, 15 or 20
seconds, and you try to drop the next one just before the line dies, while they gossip, ask tricky
questions and leave you in silence. The bill then sets felt time against real time, and estimates
what each kind of talk did to your inner clock.

    stet run --watch    # serves the page, and prints its address
    stet prove --thorough && stet test --thorough --scripts

Choose a relative. **Space** or the brass button drops a coin, and on the last coin it says goodbye.
**1**, **2** and **3** pick replies. A call takes about two minutes.

It's written in Stet, whose pages are experimental. It has been tried only in Chromium.

## How it measures you

- Each coin pays for one activity, and in a call every activity gets each size of coin once.
- Dropping the next coin says that this one felt spent. Its felt time is what it bought, its real
  time is how long you waited, and the rest is wasted. A second press within a second is ignored.
- If the line dies first, the operator asks how long you thought you had left, and that comes off
  the felt time. It's your own word, given in hindsight, but leaving those coins out would hide
  every time that time flew.
- An activity's estimate is the median of its coins, as the felt length of a real minute. It's set
  against the mean of the three, so a habit of pressing early isn't blamed on any of them.
- A rank test decides whether the bill reports no clear difference, a hint or a pattern. One call
  can give no more than a hint. This is a toy, and not a clinical test.
- Leaving the tab or the window voids the running coin. All of it is billed as wasted, and you get a
  spare. A coin that you hang up on is billed, but not measured.
- The browser keeps the readings from your last 20 calls, and pools them until you tell it to
  forget. Reloading during a call loses that call.

## The rules, and how they're checked

| Rule | Proved | Only tested |
|-|-|-|
| Paid time is used or wasted, in whole milliseconds | Each coin's used and wasted time add up to what it bought, and so do a finished call's totals. A press in time is billed as the time that passed, and a late one saves nothing and takes no coin. | That the page gives the meter the right times, and prints and draws its figures. |
| Leaving the tab voids the interval | Once the meter is told, the running coin is void and a spare is given. A void coin never becomes a reading. | That hiding the tab tells the meter. Losing the window's focus was only tried by hand. |
| Nothing on screen can serve as a clock | Each pause that the rhythm gives differs by at least 400 ms from both of the two before it. | That the conversation keeps to those pauses, and that the text around it stays the same while a coin runs. A script searches the source for long or looping animations. |
| Activities are compared only after each has appeared several times | There's a comparison exactly when each activity has three readings or more. | That the page shows none otherwise, and the medians, percentages and rank test themselves. |

Dealing the coins, the conversation, saving and the layout are only tested. The sounds are played in
a test, but nothing checks what they sound like.

## The code

In site/src, rules/ has the meter, the bill, the estimates and the rhythm, and talk/ generates the
conversation. Neither has vars or views. call.stet joins them to the clock, account.stet saves
readings, and views/ draws.

The page uses Stet's look, data table, tabs, dialogs, shortcuts and icons. The operator's card isn't
a `widgets/dialog`, since that's modal: the coin and "Hang up" have to stay in reach, and a late
click mustn't dismiss or answer it. The charts are plain SVG, as Stet has no part for them here.
