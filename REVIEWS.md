# Reviews

The five bugs below have been fixed. The owner has answered all ten questions, and README.md has the answers.

## 2027-01-09, of aaa60e4

All of this was seen in the built page, in Chromium.

### Bugs

**1. Practice goes on asking for a slide that can no longer count.**

- Input: record "A3 → C4 → A3" on string 7 (dot 9, dot 7.6, dot 9), and Practice. Press string 7 at dot 9, hold it for 10 seconds, and slide to the mark. For "D5 → F♯5", from dot 4, 7 seconds is enough. Or press at dot 9, click the written note to hear how it goes, and then go to the mark.
- Right: what Practice tells her to do should pass the note. Once the note she began has died away, or the page has plucked her string, it should send her back to the start of the note. The ticket moved the mark for a learner who's slow to find the slide, and puts it "where her string gives that name".
- Seen: it still says "Now take it to C4", with the mark at dot 7.6. Sliding there does nothing. After the written note, with **A click also plucks** off, the readout even shows C4 and it doesn't pass. Pressing afresh at the mark gives "Miss 1: you played C4, pressed." Nothing tells her to begin again.

**2. When the browser won't read its storage, her phrases are missing and nothing says why.**

- Input: record two phrases. Set Chromium to block site data, and open the page again. An IndexedDB that fails to open does the same.
- Right: a message that the saved phrases couldn't be read. README.md says "One that can't be read is reported", and that only Delete loses a phrase.
- Seen: only the study is listed, with no warning, just as on a first visit. She's warned only after she records another, and only that it couldn't be saved. Both phrases came back once site data was allowed.

**3. A way from the list is taken over by a written note's slide, and sounds another note.**

- Input: choose D3 on the piano, and Quarter. Click the study's note 25, "A3 → C4 → A3". After 1.5 seconds, click "String 7, open" in the list of ways.
- Right: an open D3. README.md says that what the list of ways plays "has its own fingering", and the ticket that it keeps its own pace. A pluck of her own is left alone at that moment.
- Seen: it begins on D3, and within 0.2 seconds is pressed and slid through B♭3 and B3 to C4. A second later, the page's output has C4 at a thousand times the strength of D3. With D4's "String 7, dot 7", the harmonic is muted instead.

### For the owner to decide

- **Should Listen and an echo leave her notes alone, as Play does?** If she plucks open string 7 during the study's slide under Listen, it's dragged to a pressed G3. If she plucks the string that an echo has just played, the echo mutes her note.
- **Should a pointer that the scroll has left on the qin count as her hand?** At 1280×720, scroll to the foot of the page and click Record or Practice: the qin comes under the pointer. After a move of one pixel, key 1 records a muted note, or is a miss. A double click plucks a string, which is recorded or is a miss.
- **Should the mark move for an open note with an arrow?** By README.md and the claim on the mark, "C3 → G3" begun on an open string says "Now take it to G3" with the mark still at the bridge. That's the confusion that the ticket mends for pressed notes. I only read this one.
- **Should a reload during a recording ask first?** Up to a minute of playing is lost, as README.md says.
- **Should a name that can't be seen count as blank?** A zero-width space is accepted, and leaves a button with no words.

### What else was tried, and held

- The ticket's case 7, and the study's first five notes at each speed, which came within 5 ms of their times.
- Practicing the study by its marks alone, in all four colorings, with a mouse and on a 390×664 touch screen: no misses.
- Two proved rules, on the page. The ways for all 51 notes at six tolerances match a separate calculation. Clicks at each of the 21 fractions, and 0.6% to either side, ring as they should, and the middle of every gap is muted.
- Twelve phrases of 64 notes and 14,000 moves each. The page loads them in 0.2 seconds, and choosing, recoloring, Play and Practice each start within 40 ms.
- A reload a tenth of a second after Stop, full storage and then room again, odd and very long names, and a note with 24 arrows on a phone.
- The keys after Stop, Rename, Delete and Clear have taken the focus away.
- Renaming or deleting in one tab while another renames or practices. Two tabs that stop at the same instant both keep their phrases, under the same name. Once in seven tries, one tab didn't yet list the other's a second later.
- The gap that README.md names for a late touch: ten touches at dot 1, from 2.2 to 5.2 seconds after the pluck, were each written as they were read out, live and in Play.

## 2027-01-09, second review, of 966b94e

The code is as it was, so the three bugs above stand. All of this was seen in the built page, in Chromium, with real key and pointer events.

### Bugs

**4. A recording that begins with the page's first sound is kept in the wrong rhythm.** The ticket's cases 1 and 3 both fail.

- Input: case 3. Start the browser, open the page, and click Record. Press 6, and 0.05 seconds later 1. Stop, choose Quarter and Harmonic, and Play.
- Right: the plucks come 0.2 seconds apart, as the ticket says. README.md says that Record "keeps her playing".
- Seen: keys that were 51 ms apart were saved 11 to 17 ms apart, in six tries of six, and Quarter played them 40 to 60 ms apart. Case 1 at Quarter came at 0, 1.8 and 5.9 seconds, for 0, 2 and 6. The error is in the saved phrase, so it stays.
- After a reload it's smaller, and goes either way: 45 to 73 ms, or up to 98 with the processor slowed four times. If any note was played before Record, it's right to a millisecond. This machine has no sound card, so the size may differ on another.

**5. With reduced motion turned on, a pressed string vanishes from the finger to the nut.**

- Input: set the system to reduce motion. Choose Press and slide, and click string 1 at dot 7.
- Right: the rest of the string is drawn lying still, as it is without that setting. She slides along that part, and presses her next note on it.
- Seen: half of string 1 is missing for 12 seconds, and the qin has six strings from dot 7 to the nut. A mark there floats on bare wood.

### For the owner to decide

- **Should setting a finger for the next note change the one before?** With **A click also plucks** off, hold string 1 at dot 7, press 1, and lift. Do the same at dots 5 and 4, a second and a half apart. It's written "C3 → G4", "G3 → G5", "C4", and the first two can't be recolored. That's what sounded, for the instant before each pluck.
- **Should Practice's mark be in tune for a pressed note that was recorded off pitch?** It's where she pressed, which may be the very edge of the name. Of 60 presses along string 5, one was a miss at the exact middle of its own mark, with a mouse and again on a phone: "E4, dot 4.9" gave "you played F4".
- **Should the page say that the sound is still loading?** With the synthesizer held up for 4 seconds, three plucks a second apart were silent, with no message, and then came out as one chord.
- **Should it work in a high-contrast theme?** With forced colors, the piano's black keys are white and have no outline, the chosen key isn't shown, and the readout's bars are gone.
- **Should P and T work on any layout, as the top row does?** On a Russian one, the P key does nothing.

### What else was tried, and held

- About 8,000 random steps of keys, buttons, a mouse and three fingers. There was no error, stuck finger or changed phrase, and the qin moved only as Record, Play or Practice began.
- The whole lesson, on each of the three boards. The qin stays still as each dialog opens and closes. Caps Lock, the number pad, and plucking while a control has the focus.
- The whole study keeps its time in a hidden tab, over plain http with no sound, and within about 0.1 seconds with the processor slowed eight times. A hidden tab does lose the rhythm under `--mute-audio`, which the scripts use.
- A touch at 2/5 gives harmonic 5, at 8, 16, 96 and 192 kHz.
- Phrases outlast a crashed tab, and are saved over plain http, and after site data is cleared under the open page. A tab that was frozen, or left and gone back to, catches up with another's changes.
- Two tabs that stop at once, and then delete at once, agreed in all 25 tries.

The test "a phrase that another tab deletes is left for the study" (site/src/library.tests:61) failed once, in a first `stet release`, and I didn't keep its message. It then passed 37 times, 12 of them on a busy machine. So the gate may fail there now and then.
