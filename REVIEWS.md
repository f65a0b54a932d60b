# Reviews

## 2027-01-09, at 0bd4f0a

### What was tried

- The built page in Chromium: a four-line address written by mouse, a stroke that leaves the pad, double
  presses, two tabs, full storage, a 320-pixel screen, and printing 150 emperors on 15 pages.
- 24 changes of nib on emperors, in that page. Undo, Redo, the sheet and a reload agreed each time, and a
  separate check found no thick line crossing another.
- In tests that aren't committed: the names and nibs of the ticket's cases 1, 3, 4 and 5, 500 to 2,000
  times each, with no refusal or bend. Also 2,400 aldermen given 30 random presses of Nib and Slant, and
  262 scribbles and odd layouts signed up to emperor. Nothing panicked, and every rank could be signed.

No proved rule was seen to fail.

### Bugs

**1. Keep changes can replace a newer guest with no warning, though the page wasn't reloaded.**

1. Borrow Henry, add him, open him and press Poster.
2. Sign everyone up to duke. The pad rightly says that the guest "has changed since".
3. Open him again, to see the duke. Press Undo seven times, which brings back the Poster copy of step 1.
4. Press Keep changes.

After step 3 the warning should be back. It's the same old copy, and README.md says that the page warns
"unless it has been reloaded in between". The pad said only "This is a copy of guest 2." (Henry was
second in my list), and Keep changes replaced the duke with an unsigned Henry. Only the pad's Redo still
has the duke, until the next change or reload.

A second tab that's opened after step 2 has the same old copy on its pad, and no warning either.

**2. The list says "Nobody is below a Clerk." when somebody is.** This one is small. Add Amelia, sign
everyone up to clerk twice, and then add Henry unsigned. The line should go, since it's no longer true,
and someone could print on the strength of it. It stayed, above "2. As written".

### For the owner to decide

README.md names each of these gaps but the last, and the first and third are among the limits that the
ticket lets stand. This is what they come to.

1. **Short names can print at half the least size, with no warning.** As emperors on place cards, 22 of
   232 printed names had small letters under 1.8 mm, and the least were 1.0 mm. "Kit", from
   `alphabet.Hand { size: 30.0 }`, is shown as an emperor with letters of 1.2 mm and no remark.
2. **A printed name is refused a nib about one press in 30.** For knights it was 80 presses in 2,400, and
   15 in 1,200 for joined names. In 22 of 55 refusals the page blamed the clerk's flourish, so its advice
   means undoing every signing, which the ticket set out to avoid. The advice did work each time.
3. **After a reload, Keep changes can destroy a guest's signings for good.** Open an unsigned guest, sign
   everyone up to duke, reload and press Keep changes. There's no warning, and no Undo has the duke.
4. **A broader nib can clog a design.** Sign a small printed "Anna" (size 30) up to emperor in Fine, and
   press Poster. Thick lines run together, and the small loops and spirals fill in. No rule is broken,
   since their middles don't meet.
5. **A flourish can be moved well off its letter, and bends can add up.** In 7 of 3,600 presses on
   knights a flourish's start moved by 7 to 13.5 points, where README.md expects "a point or two". In 3
   of 2,400 aldermen, between two and seven presses took a flourish over 14 points from where it was
   signed. The most that I saw was 16.
6. **Adding a guest in one tab wipes the saved pad of another.** Sign Lady Jane in one tab, add Amelia in
   a second, and reload the first. Its pad is blank, and Lady Jane is gone.
7. **Another tab can undo the choice of ink.** Choose Blue and gold in one tab, sign a name in a second
   that was already open, and reload the first. It's back to Black and crimson, and so are the guests.

## 2027-01-09, a second review, at c2a2f24

The code hasn't changed since the review above, so its findings stand, and aren't repeated here.

### What was tried

- In Chromium, writing at a real hand's pace without waiting for the page: just after loading, on a
  processor slowed four times, and while 150 monarchs were being read and signed.
- Double clicks on the list's buttons, the keyboard, dragging a guest, changes and a reload during Sign
  everyone, Back to a page that another tab had changed, a saved name cut short, the downloaded files,
  and the printed sheet on A4 and Letter.
- In tests that aren't committed: addresses of two and three lines, lines of different sizes, and 400
  names with the nib changed after each signing. None of those 3,079 changes took a flourish across the
  handwriting, and every rank could be signed.

No proved rule was seen to fail, and nothing panicked.

### Bugs

**1. An address can print at a fifth of its proper size on an envelope, with no warning.** Choose DL, and
write and add each of these, unsigned. "Joined" is `samples.joined_up`, scaled, and "printed" has the
letters of `alphabet`. Places are where each line's baseline begins, in the pad's points.

| The writing | Small letters on the pad | The ink on the envelope | Its small letters |
|-|-|-|-|
| Joined "Alder Lane" at (60, 150), "Heald Hill" at (60, 266) | 33 | 31 × 13 mm | 2.1 mm |
| Joined "Lady" at (100, 200), "Jane" at (400, 330), "Hill" at (700, 460) | 40 | 35 × 16 mm | 1.7 mm |
| Printed "David Ross" at (60, 150), "Park Road" at (220, 240), "Dover" at (380, 330) | 30 | 40 × 20 mm | 2.5 mm |

README.md says that the ink is "as large as fits, with small letters at most 10 mm tall", and there's
room for 200 × 70 mm. So the first should be about 150 mm wide, and "Linda Allen" over "Heald Hill" does
come out at 162. The second is under 2 mm, and has no remark. Nothing on the page makes a piece larger.

README.md allows that a body may take in capitals, and that close lines may share one. But none of these
lines overlap, and it doesn't say that an envelope can shrink this much. Of 600 joined two-line addresses,
with baselines 3 to 4.2 small letters apart, 37 would have letters of under 3.4 mm. So would 5 of 600
printed ones.

**2. A stroke that's begun about 3.5 seconds after the pad is first blank loses its shape.** Load the page
with no saved name, wait 3.4 to 3.7 seconds, and write an S 160 points tall in 0.6 seconds, by mouse or
stylus. The stroke should follow the pen, since the brief says that the handwriting is never altered.
The top curve of the S became a straight line, up to 67 points from the pen's path, and was saved so.

The same S begun at 6 seconds was true to within 3 points. The browser delivered all 58 of the pen's
moves each time, counting those that it had coalesced. It also happens after the first Add to guest
list, if the page was loaded with a name. The bad moment lasts about 0.3 seconds on this machine. With
the processor slowed four times, as a tablet's might be, 4 of 8 first strokes that were begun between 1
and 5.6 seconds were out by 36 points or more.

**3. A double click on Open writes a dot on the guest's name.** In a window of 1300 × 900, add Henry six
times, unsigned. Press "6 guests listed", and double-click guest 1's Open. The pad should have a copy of
Henry, with three strokes. The page jumps to the pad, and the second click adds a fourth stroke, which
Keep changes then saves. It happened with 60 to 300 ms between the clicks, whenever the pad came to lie
under the pointer. Undo takes the dot off, if it's noticed.

**4. Sign everyone counts guests that it didn't sign.** This one is small. Sign six unsigned guests up to
emperor, and remove two before they're done. It should say that four were signed, but says "Signed 6 of 6
guests up to Emperor." Take both back, and that line stays above two guests who are "As written".

### For the owner to decide

1. **Full printed names come out too small on place cards more often than short ones.** README.md's
   account of the proofs warns only of "a short printed name". Of 120 emperors such as "Mr John Smith"
   and "Hannah Taylor", in the hands of `crowd.hand_for`, 54 had small letters under 1.8 mm and no
   warning. The least were 1.1 mm. The review above found 22 in 232 for mostly shorter names.
2. **Only the longest line has to be legible,** as the guest list's ticket asked. Print "Anna Lee" at size
   70, with "and guest" under it at 25, and sign it up to emperor. The card's second line has small
   letters of 0.7 or 0.8 mm, and nothing warns of that line.
