# Reviews

## 2027-01-08, at 195c462

I played the built page in Chromium, by mouse, keyboard and emulated touch. No real phone or other
browser was tried, and nobody listened. A mouth is (forward, up, lips), and the drone is C3 unless
another is named.

I found no fault in these:

- **At the speakers:** softening of five overtones from ×4 to ×19 over the four drones, which was right
  to 0.01 dB; its margin, the drone's pitch and shut lips at 8, 16 and 96 kHz; and clipping at full
  volume under wild moves, where the peak was 0.55.
- **Saved work:** saving twice, Undo among other toasts, touch-ups and their Undo, two tabs changing
  Yours, and full storage. Back and reload leave the sliders in step with the page.
- **Links:** odd and damaged ones, 201 notes, and 200 notes of 30 ms, which kept their time.
- **2,640 random steps** of keys, drags, sliders and buttons left no voice stuck on, raised no error,
  and gave no wrong readout at the checks made after every 30.

### Bugs, worst first

**1. On a phone, tapping a key's Clear can save over the next key.**

- Input: a touch screen 360 pixels wide, with the starting keys. Tap the × under A, 6 pixels right of
  its middle, which is still well inside that 36-pixel button. At 320 wide, tap its very middle. It also
  happens 9 pixels right of the middle at 375, and 12 at 390. A narrow window alone isn't the test: it
  needs touch (`pointer: coarse`).
- Right: A is cleared, and S is left alone. README.md says that clearing one key leaves the others alone.
- Seen: A keeps its ×6, S's ×7 is replaced, and the toast says "Saved ×8 to S." A mouth that was saved
  on S is lost unless Undo is pressed in time. Clear and the next key's Save overlap at every width
  tried up to 412. At 384 and under, G's Clear also sticks out of the page, which scrolls sideways.

**2. A note that a slider or the lip made isn't marked when a key repeats it.**

- Input: press Record. With the focus on Tongue forward, press Left once, which gives 565 and ×8.
  After 400 ms, while the voice is still on, hold D for 300 ms. Let the voice stop, and press Finish.
- Right: the tongue flicks as D is pressed. README.md says "A note that's repeated while the voice is
  on is marked by a flick of the tongue", and that sliders and dragging make notes. It does flick after
  another key, and after the tongue is let go.
- Seen: no flick, so one unbroken ×8 is sung. But the recording has two notes, `8.423-8.1005`, and such
  a recording plays back with a flick between them. There's also no flick when the first note is made by
  holding the lower lip and letting go.

**3. Going to another drone and back can change the mouth.** This is a small one.

- Input: set (530, 1000, 400), which names nothing. Choose D3, and then C3.
- Right: (530, 1000, 400) again. README.md says "going back gives the same mouth".
- Seen: (455, 1000, 400), whistling ×7. From (930, 1000, 400), going to B2 and back opens the lips to
  580 too.

### For the owner to decide

- **Should a key that's already down when Record is pressed be recorded?** Hold D, press Record, let go
  2 seconds later, and press Finish. The page says "Nothing was played, so nothing was kept." A hand that's
  already holding a note is recorded, so the two differ, and a tune can lose its first note.
- **Should a tune that opens with a struck-out note be silent for it?** `?tune=4.1000-5.500` whistles
  whatever the mouth was left on for a second, which on a fresh page is ×8. That note isn't in the tune.
  After a breath, a struck-out note is silent.
- **Should a tune's first note flick when the voice was off?** Play `?tune=8.500-9.500-8.500`, let the
  voice stop, and play it again. The second time, it opens with a flick. After a breath there's none.
- **Should softening turn down a mouth that isn't whistling?** README.md gives this as a limit. Over A2,
  a setting of 12 makes the vowel (800, 280, 1000) 6.6 dB quieter. Shutting the lips then takes only
  1.2 dB more from the voice, where at 0 it takes 7.8, and the drone rises by 2.5 dB.
