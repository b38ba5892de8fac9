# Reviews

## 2027-01-08, of 836d77b

One small bug, and three questions for the owner. I found no wrong figure on a bill or in the findings.

### Bug: a browser crash soon after a call takes back its finished bill

- **Input.** In a new Chromium profile, make a whole call to Aunt Dot in real time, pressing at 90%.
  "Your bills" lists it as "Well timed 9 of 9", with no warning. Wait 20 s, kill the browser with
  SIGKILL, as a crash or a force quit would, and open the page again in the same profile.
- **Right answer.** The same finished bill, with nine lines and its findings. README.md says that
  the browser "saves each reading as it's made", and that "a finished call's bill reopens with
  exactly the figures that it first showed". None of its limits covers this.
- **What it did.** It listed the call as "Unfinished", with "Well timed 8 of 8", and opened it with
  "It's too soon to compare." The ninth reading and the call's result were lost, without a word.
- It happened in all four tries with a kill 2 to 20 s after the bill. Nothing was lost with a kill
  after 70 s, or when the browser was closed normally after 2 s.

### For the owner to decide

1. **Should one press of Tab void a coin?** Ring anyone, drop the coin with Space, and press Tab to
   look for a reply. The brass button has the focus and is the page's last control, so the focus
   leaves the page. The coin is billed as all wasted, and the operator says "You left the tab",
   though the player stayed on it. It follows from the rule about losing the window's focus, and a
   spare is given, but it will surprise anyone who plays by keyboard.
2. **Should "Costliest talk" wait for several coins of each kind?** Press one coin of gossip at 90%,
   and hang up. The bill says "Costliest talk Gossip, 1.500 s" beside "It's too soon to compare",
   though no other kind was measured. SPEC.md compares activities only after each has appeared
   several times. The ticket names no such wait, and README.md gives today's rule as deliberate.
3. **Should the page say when it can't read the phone book?** With the last three characters cut off
   the saved text, it opens as a new browser would, with only "Me", no bills and no warning. The next
   save replaces the book. The old text is kept under "account.unread", which the page never offers.
   I could damage the text only by hand.

### What I tried

I read the rules, the conversation and the screens, checked the rank tests' formulas and the puzzles'
answers by hand, and drove the built page in Chromium as well as the simulated browser.

- **Calls:** whole, hung up, cut off, and with 27 void coins. Space and Enter just after the line
  died. Switching tabs, and going to another page and back, during a coin.
- **Screens:** new and reopened bills at 1280 by 800 and on a phone, a bill's second page, and the
  conversation at 320 by 568, 568 by 320 and 390 by 800.
- **Two tabs:** one caller's calls taking turns, which repeated no story, and removing a caller in
  both. Adding a caller in each at the same instant lost one, as README.md warns, but at 50 ms apart
  both were kept, so a person couldn't do it.
- **Full storage:** a call that couldn't be saved is saved once there's room. If another tab saves
  first, it isn't, and the page says that it couldn't save. It never landed on another caller.
- **Names:** markup, quotes, "Straße" against "STRASSE", and right-to-left marks. A name that's just a
  zero-width space is accepted, which does no harm.

## 2027-01-08, second review, of 57bf311

One small bug and one blemish. I looked where the first review didn't, and didn't retry its bug or
its three questions, which are still open. I found no wrong sum and no lost call.

### Bug: on a phone that can't save, "Mute" hides the coin's button and costs the player a coin

- **Input.** In Chromium, block sites from saving data (the cookies setting), or fill the site's
  storage. At 390 by 800 with touch, ring Aunt Dot, drop the coin and tap "Mute". When 90% of the
  coin's time has passed, tap the middle of where the brass button is.
- **Right answer.** The next coin drops, and the first is billed as "well timed", as happens with the
  same taps when storage works. README.md says that the brass button drops a coin, and at this size
  there's no shelf and no Space bar. account.stet itself turns down the notice of a failed save,
  because it "would cover the coin's button".
- **What it did.** "Your changes couldn't be saved on this device" covered about 95% of the button,
  and all of "This coin bought 20 seconds". The tap dropped nothing, the line died, and the bill
  said "cut off". The notice was still there a minute later. After "Dismiss", the button worked.
- I saw this in real time, with storage both blocked and full. The button is covered at 360 by 640
  too. At 1280 by 800, and on a phone held sideways, it can still be pressed.

### Blemish

With the pointer on a row of "Your bills" at 1280 by 800, a dark block sticks out at each end of the
row's highlight. The last ticket had such blocks taken off the bill's lines, but didn't name the list.

### What I tried

I read the rules, the screens and all 24 stories, and drove the built page in Chromium. Apart from
the bug above, I sped up the page's clock or skipped it ahead.

- **A long history:** 26 random calls with a reload after each, and with replies, void coins,
  cut-offs and hang-ups. Each bill's totals, "Well timed" and "Costliest talk" matched sums made
  separately from its lines. So did the pooled medians, their percentages and the chart of the last
  20. All 20 reopened with the same bill and findings, word for word.
- **Stories:** those calls heard Aunt Dot's eight stories five times over. None began twice in a
  round, or began before the last had ended, and no round opened with the story just told.
- **An upgrade:** two calls saved by a build of 19f9b08 became Me's, with the same findings. Tabs left
  open on that build couldn't overwrite the phone book, by finishing a call or by "Forget".
- **Stale tabs:** a frozen tab, and one brought back by Back, both showed the caller that another tab
  had added. "Forget" cleared the caller that it had asked about, though another tab chose someone
  else meanwhile.
- **Doing it twice:** double clicks and taps, at three sizes, on a relative, the coin, "Say goodbye",
  "Make another call", a caller's bin and "Remove". None acted twice or skipped a question.
- **Keys:** Space after a click on a reply, the background or "Mute". A digit with Shift held, as a
  French keyboard needs. Answering the operator by keyboard.
- **Settings:** a whole call with storage blocked, which says that it couldn't save. Dates in
  Auckland, Honolulu and Riyadh. Forced colors, where a bill can be read but its key loses its
  swatches. Names of 20 wide letters and of 20 family emoji at 320 pixels, and felt minutes of 500 s.

## Since these reviews

Both bugs are fixed, and the owner's answer to each of the three questions is now a rule in README.md.
The blemish on "Your bills" is still open.
