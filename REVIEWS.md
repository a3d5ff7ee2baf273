# Reviews

## 2027-01-08, of caeda94

I drove the built page in Chromium, and found two small bugs. Neither gives a wrong chord or loses a walk.

What I tried, and found right:

- 400 random links with lengths and tempos, from random homes, against a search and a MIDI reader of my own. The way home in the panel and on the wall, the tally and the saved file all agreed, with Loop on and off.
- Damaged and oddly written links, a link over a walk, Back, Undo, Share and reloads, and a link of 100,000 flips.
- Odd tempos, typing one during a replay, keys with the focus in the tempo's field or a frame's menu, and changing an earlier frame while a scene adds more.
- Both views on 29 sizes of window, most of which the tests don't have, with ways home of four and five flips. The wide shot kept its promise on all of them.

I didn't judge the sound by ear, or try a real phone.

### Bugs

1. **Replay is slower than its tempo, and falls further behind with each frame.**
   - Input: open `#C-PLPLPL-1111111-200`, turn Loop on, press Replay, and time the voices' starts for 20 seconds.
   - Right answer: 200 chords a minute. README.md says that Replay sings each frame for its length, and that the MIDI file is what Replay would sing. The file has the exact tempo.
   - What it did: 195.5 a minute at 1280 by 800, so it loses over a second a minute against the file. At 390 by 844, with Chromium's processor slowed four times to stand in for a phone, two runs gave 173 and 180. There a tempo of 120 gave 111, and 60 gave 59.
2. **In a narrow window that's wider than it's high, the choice of sound is off the screen, and singers are cut off.**
   - Input: make the window 560 by 520, and open `#C-PRLRP`. Then try 520 by 500.
   - Right answer: the controls and the three singers are in full view. README.md excuses a window that's under 500 high and 640 wide, and these aren't under 500 high. If the owner meant either one, it's that limit that needs rewording.
   - What it did: at 560 by 520, in both views, Choir is wholly past the left edge and Strings is partly so. At 520 by 500 both are wholly past it, and the close view cuts off two singers. Choir is still clipped at 620 by 560, and 630 by 600 fits. At 320, 400 and 500 by 500, the close view of `#Cm-PRLRP` has only two singers in full view.

### For the owner to decide

- **Undo forgets all but the last 1,000 steps,** and README.md doesn't say so. After 1,005 flips it stops with five left, and a walk that New walk cleared before them can't be brought back. Each press of Faster or Slower is a step too.
- **Backspace on a walk that has just come from a link takes back all of it,** and not its last flip. Open `#C-PLR` in a new tab and press Backspace: the wall is dark, the link has left the address, and there's no Redo.
- **A link can open with a subtitle about a flip that isn't its last.** Light C major, and open `#C-LRPLR` in that tab. The page is silent and the walk ends with R, but it says "C and G keep singing. E hands off to E♭", since the light happened to land next door.
- **Once the film has been scrolled back, flips by hand don't bring the lit frame into view.** Open a walk of 40 flips, scroll to its start, and flip. The strip stays there. It also stays back when Escape stops a replay while an earlier frame's menu is open.

## 2027-01-08, a second review, of 36de6d7

I drove the built page in Chromium with keys, clicks and touches, looking where the first review didn't. I found three small bugs, and none gives a wrong chord or loses a walk. The code hasn't changed since that review, so its findings are still open.

What I tried, and found right:

- 2,400 random keys, clicks, taps and links on three screens. After each one, the panel, the singers, the tally, the address and the running oscillators agreed with my own model of the saved walk.
- Five minutes of a loop at 200 with all three voices sliding, and then a flurry of flips and knocks. The sound never clipped, and its nodes and memory didn't pile up. In four cuts, the oscillators were set to slide by the fewest semitones.
- No audio, storage or clipboard, and sample rates of 8 and 192 kHz. Hiding the tab, leaving for another page and coming back, and an address with a query.
- Double and triple clicks, Caps Lock, a tempo that's typed but not entered, Undo of the frame that has the focus, and a frame's menu while a scene adds frames past the hundredth.

I didn't judge the sound by ear, or try a real phone, a screen reader or another browser.

### Bugs

1. **In a replay with over 100 frames to come, the strip moves while you're using it, so a click can choose the wrong frame.**
   - Input: at 1280 by 800, open `#C-` followed by `RL` sixty times, and press Replay. Point at frame 11, keep the pointer stirring there for three seconds, and click.
   - Right answer: the menu of frame 11, as with `RL` fifty times. README.md says that the strip follows a replay "except while you're using it". A replay is also the only time that a long walk's early frames can be changed.
   - What it did: the strip jumped left by a frame at each beat, and the click opened the menu of frame 14. It goes on moving while a menu is open. At a tempo of 200, sixteen frames went under the pointer in about five seconds.
2. **Dragging the strip doesn't count as using it, so a replay pulls it back too soon.**
   - Input: open `#C-` followed by `RL` twenty times, and press Replay. Drag the strip's scroll bar for four seconds, and let go. Or at 390 by 844, drag the strip with a finger.
   - Right answer: it stays where it was left for three seconds, as README.md says, which is the time to choose a frame there.
   - What it did: it set off back to the lit frame at once, with the mouse and by touch. After a drag of 2.5 seconds it stayed for about half a second, and after a drag of 1 second, for under 2.
3. **While a message is showing, Tab is caught between it and the strip.**
   - Input: open `#C-PL`, and press Tab until Play it has the focus. Keep pressing Tab.
   - Right answer: the focus goes on out of the page and round to Choir, as it does with no message.
   - What it did: it went to the lit frame, Play it, the lit frame and so on. The notice's 30 seconds didn't end that, and it was still caught after 45. Share's message catches it too. Shift+Tab gets out, and so does Escape while the message has the focus. I didn't find out whether this comes from the page or from Stet's toasts.

### For the owner to decide

- **A fast loop with long cuts makes the whole wall flash.** Open `#C-RLRLRL-1000001-200`, turn Loop on, and press Replay. At each chord the wall goes dark and fades in, which was 20 times in six seconds, and it never reaches full brightness. That could trouble someone who is sensitive to flashing, and a link can carry such a walk.
- **On a phone, the close view can't keep up with fast cuts.** At 390 by 844, loop `#C-LRLR-10001-200`. A singer is cut off or out of view more than half of the time, and now and then all three are. At 1280 by 800 they stay on the stage.
