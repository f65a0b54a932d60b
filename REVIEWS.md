# Reviews

## 2027-01-09, at 0bd4f0a

### What was tried

- The built page in Chromium: a four-line address written by mouse, a stroke that leaves the pad, double
  presses, two tabs, full storage, a 320-pixel screen, and printing 150 emperors on 15 pages.
- 24 changes of nib on emperors, in that page. Undo, Redo, the sheet and a reload agreed each time, and a
  separate check found no thick line crossing another.
- In tests that aren't committed: the names and nibs of the ticket's cases 1, 3, 4 and 5, 500 to 2,000
  times each, with no refusal or bend. Also 2,400 aldermen given 30 random presses of Nib and Slant, and
  262 scribbles and odd layouts signed up to emperor. Nothing panicked, and every rank could be signed.

No proved rule was seen to fail.

### Bugs

**1. Keep changes can replace a newer guest with no warning, though the page wasn't reloaded.**

1. Borrow Henry, add him, open him and press Poster.
2. Sign everyone up to duke. The pad rightly says that the guest "has changed since".
3. Open him again, to see the duke. Press Undo seven times, which brings back the Poster copy of step 1.
4. Press Keep changes.

After step 3 the warning should be back. It's the same old copy, and README.md says that the page warns
"unless it has been reloaded in between". The pad said only "This is a copy of guest 2." (Henry was
second in my list), and Keep changes replaced the duke with an unsigned Henry. Only the pad's Redo still
has the duke, until the next change or reload.

A second tab that's opened after step 2 has the same old copy on its pad, and no warning either.

**2. The list says "Nobody is below a Clerk." when somebody is.** This one is small. Add Amelia, sign
everyone up to clerk twice, and then add Henry unsigned. The line should go, since it's no longer true,
and someone could print on the strength of it. It stayed, above "2. As written".

### For the owner to decide

README.md names each of these gaps but the last, and the first and third are among the limits that the
ticket lets stand. This is what they come to.

1. **Short names can print at half the least size, with no warning.** As emperors on place cards, 22 of
   232 printed names had small letters under 1.8 mm, and the least were 1.0 mm. "Kit", from
   `alphabet.Hand { size: 30.0 }`, is shown as an emperor with letters of 1.2 mm and no remark.
2. **A printed name is refused a nib about one press in 30.** For knights it was 80 presses in 2,400, and
   15 in 1,200 for joined names. In 22 of 55 refusals the page blamed the clerk's flourish, so its advice
   means undoing every signing, which the ticket set out to avoid. The advice did work each time.
3. **After a reload, Keep changes can destroy a guest's signings for good.** Open an unsigned guest, sign
   everyone up to duke, reload and press Keep changes. There's no warning, and no Undo has the duke.
4. **A broader nib can clog a design.** Sign a small printed "Anna" (size 30) up to emperor in Fine, and
   press Poster. Thick lines run together, and the small loops and spirals fill in. No rule is broken,
   since their middles don't meet.
5. **A flourish can be moved well off its letter, and bends can add up.** In 7 of 3,600 presses on
   knights a flourish's start moved by 7 to 13.5 points, where README.md expects "a point or two". In 3
   of 2,400 aldermen, between two and seven presses took a flourish over 14 points from where it was
   signed. The most that I saw was 16.
6. **Adding a guest in one tab wipes the saved pad of another.** Sign Lady Jane in one tab, add Amelia in
   a second, and reload the first. Its pad is blank, and Lady Jane is gone.
7. **Another tab can undo the choice of ink.** Choose Blue and gold in one tab, sign a name in a second
   that was already open, and reload the first. It's back to Black and crimson, and so are the guests.
