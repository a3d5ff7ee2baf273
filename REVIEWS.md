# Reviews

## 2027-01-08, of caeda94

I drove the built page in Chromium, and found two small bugs. Neither gives a wrong chord or loses a walk.

What I tried, and found right:

- 400 random links with lengths and tempos, from random homes, against a search and a MIDI reader of my own. The way home in the panel and on the wall, the tally and the saved file all agreed, with Loop on and off.
- Damaged and oddly written links, a link over a walk, Back, Undo, Share and reloads, and a link of 100,000 flips.
- Odd tempos, typing one during a replay, keys with the focus in the tempo's field or a frame's menu, and changing an earlier frame while a scene adds more.
- Both views on 29 sizes of window, most of which the tests don't have, with ways home of four and five flips. The wide shot kept its promise on all of them.

I didn't judge the sound by ear, or try a real phone.

### Bugs

1. **Replay is slower than its tempo, and falls further behind with each frame.**
   - Input: open `#C-PLPLPL-1111111-200`, turn Loop on, press Replay, and time the voices' starts for 20 seconds.
   - Right answer: 200 chords a minute. README.md says that Replay sings each frame for its length, and that the MIDI file is what Replay would sing. The file has the exact tempo.
   - What it did: 195.5 a minute at 1280 by 800, so it loses over a second a minute against the file. At 390 by 844, with Chromium's processor slowed four times to stand in for a phone, two runs gave 173 and 180. There a tempo of 120 gave 111, and 60 gave 59.
2. **In a narrow window that's wider than it's high, the choice of sound is off the screen, and singers are cut off.**
   - Input: make the window 560 by 520, and open `#C-PRLRP`. Then try 520 by 500.
   - Right answer: the controls and the three singers are in full view. README.md excuses a window that's under 500 high and 640 wide, and these aren't under 500 high. If the owner meant either one, it's that limit that needs rewording.
   - What it did: at 560 by 520, in both views, Choir is wholly past the left edge and Strings is partly so. At 520 by 500 both are wholly past it, and the close view cuts off two singers. Choir is still clipped at 620 by 560, and 630 by 600 fits. At 320, 400 and 500 by 500, the close view of `#Cm-PRLRP` has only two singers in full view.

### For the owner to decide

- **Undo forgets all but the last 1,000 steps,** and README.md doesn't say so. After 1,005 flips it stops with five left, and a walk that New walk cleared before them can't be brought back. Each press of Faster or Slower is a step too.
- **Backspace on a walk that has just come from a link takes back all of it,** and not its last flip. Open `#C-PLR` in a new tab and press Backspace: the wall is dark, the link has left the address, and there's no Redo.
- **A link can open with a subtitle about a flip that isn't its last.** Light C major, and open `#C-LRPLR` in that tab. The page is silent and the walk ends with R, but it says "C and G keep singing. E hands off to E♭", since the light happened to land next door.
- **Once the film has been scrolled back, flips by hand don't bring the lit frame into view.** Open a walk of 40 flips, scroll to its start, and flip. The strip stays there. It also stays back when Escape stops a replay while an earlier frame's menu is open.
