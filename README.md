# The Lightest Touch

This page is a guqin, the long seven-string Chinese zither, for a learner to play in a browser. Touch a string lightly at a simple fraction of its length, and it divides into loops and rings like a bell. The page shows where those places are, and how to play one note in each of the qin's three colors of sound: open, harmonic and pressed. It synthesizes all of its sound.

## Play a first harmonic

With Stet installed, run this in the project's folder, and open http://127.0.0.1:8080.

    stet run --watch

1. Press the key 1. The string nearest the dots swings in one loop, and the readout under the qin says "C2" and "Open string 1".
2. Click that string level with dot 7, the big one in the middle. It divides into two loops and rings an octave higher, and the readout says "C3" and "Harmonic 2 of string 1".
3. Click **Echo C3 in other colors**. The page marks seven ways to play that note, and plays them in turn: open string 6, your harmonic, and then a press on each of strings 1 to 5.
4. Now echo it yourself. With the pointer off the qin, press 6 for the open C3. Then choose **Press and slide**, and click string 3 level with dot 9 for a pressed one.

From there, follow the lesson of eight tasks along the top, or click **Listen** to hear a short study. You can also **Record** a phrase of your own, hear it in another color or more slowly, and **Practice** it.

## Rules that always hold

1. A touch at a fraction in lowest terms favors exactly the harmonics that are multiples of its denominator. This is about a string that swings over its whole length.
2. A touch between those points gives a muted note.
3. The fingerings offered include every open string and marked harmonic within the stated tolerance.
4. Play sounds each note as it's written, and recoloring never changes a note's name or moment.
5. Nothing changes a kept phrase's notes, and only Delete loses it.
6. Only your own playing is recorded, passes a note or counts toward the lesson. Your touch on a note that the page plucked isn't your own playing.
7. At every speed, a phrase's notes keep their order, their rhythm and their pitches.
8. The speed never changes a kept phrase, its writing, or the sound of a note that you pluck.
9. Practice asks you to go on only with your own, ringing note.
10. The page's finger never bends or mutes another note. Once you, the piano or the list of ways plucks a string, the piece that's playing leaves out the rest of its own note there, and plays its later notes in time and as written. A piece is Play, a clicked note, Listen or an echo.
11. A phrase keeps the rhythm that you played, by key or pointer, to within 10 milliseconds, whether or not the sound had started.

## The other rules

### The strings

- The strings are C2 D2 F2 G2 A2 C3 D3, in pure fifths from A at 110 Hz. Each has 40 harmonics, and the picture shows 16, in slow motion.
- The simple fractions are the 21 with a denominator up to 8. Thirteen have dots. The sevenths, 3/8 and 5/8 ring too, but aren't offered. Finer fractions count as between.
- A touch finds the nearest fraction within 0.8% of the string's length, or 1.5% on a touch screen, but the middle fifth of every gap is muted.
- Pressing has no frets, and doesn't snap. A light touch mutes a ringing pressed note, even at a dot.
- A note rings on after the finger lifts. A finger that you set on a ringing string belongs to the ringing note.
- A pressed place is named by the dot before it and the nearest tenth of the way to the next, or to the nut, up to "dot 13.9". Before dot 1 it's the nearest hundredth of the way from the bridge, as in "dot 0.90". No two notes that are offered on one string share a place's name.

### Your hands

- The keys 1 to 7 pluck. The top row works on any layout, unless Ctrl, Alt or Meta is held, and so does any key that types one of those digits.
- A pointer that comes down in the first tenth of a string, or beyond the nut, plucks. Anywhere else it's the left hand, which touches lightly (T), or presses (P) and slides as it's dragged along the string.
- A pointer that rests on the qin is the left hand too, even if a scroll left it there, and meets each string that a key plucks. The left and right arrows move the hand from dot to dot, and Escape takes every finger away, even one that's still on the glass.
- With **A click also plucks** off, you can touch a string that's already ringing, or play with two fingers.
- Of several fingers on a string, all are shown, and the last to come decides. When it lifts, is interrupted or leaves the string, the one before takes over from wherever it now is. Taking over, or moving along the string while it waits, makes no sound and leaves the ringing note alone.
- In the lesson, a touch counts only if it gives its own note.

### The ways to play a note

- The piano has the equal-tempered notes from C2 to D6. Choosing one shows its open, harmonic and pressed fingerings, which an echo plays in turn.
- The tolerance is shown beside the piano. It starts at ±25 cents, and goes from 1 to 49.
- While the piano or the tolerance has the focus it has the arrows too, and the hint under the qin says so. Escape gives them back to the hand.
- Whatever the page plays has its own fingering, wherever your fingers are.

### Recording and keeping a phrase

- **Record** keeps your playing from the first pluck until **Stop**. It ends by itself 60 seconds after that pluck, or at a 65th pluck, which isn't kept. With no pluck, nothing is kept.
- A new phrase is chosen, and called "Phrase N", with the lowest free number. It can be renamed, or deleted after confirming. A name can't be blank, but may be the same as another. The study is listed too, and can't be renamed or deleted.
- With twelve kept, Record is refused. Tabs share their phrases, and if two record at once with eleven kept, both recordings are kept.
- Phrases are saved in the browser. If one couldn't be, the page says so, holds it until it's closed, and tries again with the next change. One that can't be read is reported, and left alone.
- If the browser refuses its storage, the page says so as it opens. All else works, and the phrases are back at a reload once storage is allowed.

### Writing and recoloring

- Each pluck begins a note, which includes what the left hand then does to it. It's written with its name, the color that it was plucked in, its string and its place.
- A note whose name changes has each name where it turns back, and the last: "A3 → C4 → A3". Those are what the string then sounds, so a note that you damp, or touch too late to find its harmonic, is "C3 → ×". Only one that's plucked muted is a plain "×", and it lacks every color.
- **Open**, **Harmonic** and **Pressed** recolor a phrase, a note at a time. One that's muted, has an arrow or has the color stays as played. Any other loses its vibrato, and takes the offered way that's nearest to where the last fingered note, even a muted one, now begins, or else to dot 7. Ties go to the lower-numbered string, and then toward the bridge.
- A string is skipped if an earlier note has yet to finish on it, even with a vibrato, or another note plucks it a tenth of a second away or less. Notes that still lack the color are marked and counted.

### Play and its speed

- Clicking a written note plays it, and **Play** plays them all, in time. **Half** and **Quarter** make those two, with their slides and vibratos, take twice and four times as long. They slow nothing else.
- A slowed note fades slowly until its last slide or touch, or until it's stopped, so that the finger finds it as it was recorded. Otherwise it fades as usual, and a finger damps as fast at any speed.
- The page opens on the study, as played and at Full. The color and the speed each stay chosen until you change them.

### Practice

- **Practice** marks the next note on the qin, skipping muted ones. It waits for a pluck of that name and color, on any string, which you then take through the note's other names, including a "×". A quick slide that passes over a name has reached it.
- Any other pluck is a miss, even one that the phrase has during a slide, though the slide can still be finished.
- The mark begins where the note was recorded, even off pitch. Once you've begun a pressed note, it moves to where your string gives the next name in tune, from the nut to above the piano's notes. It stays at the written place for "×", for a name out of reach, and for the other colors.
- A note that you've begun starts over if you pluck it again. If it dies away, or the page plucks its string, Practice goes back to its first prompt and mark. Neither is a miss, and earlier notes and misses stand.

### What ends what

| This | Ends |
|-|-|
| Record, Play, Practice, or the Stop under the qin | A recording, which is kept, and Play, Practice and a clicked note |
| A change of phrase or color, or the end of Practice | Play, Practice and a clicked note |
| A change of tolerance | Play, Practice, a clicked note and an echo |
| A change of speed | Play and a clicked note |
| Choosing or clearing a note on the piano, or playing one of its ways | An echo |
| Play, a clicked note, Listen or an echo | Whichever of those four was playing |

A Record that's refused ends only a recording.

### The screen

- Record, Play and Practice scroll the qin into view, unless a finger is on it. Nothing that the page shows or hides moves the qin, so the sound warning has room kept for it, where it covers no string, and a list of ways that gets shorter leaves a blank until you scroll back up.
- In a window from 320 to 639 pixels wide the qin stands upright, with the mode switch below it, and then the current note and Stop. All fit in a height of 664 pixels, and the strings are at least 500 long and 22 apart.
- With reduced motion on, a ringing string shows its loops without swinging, and lies still from a pressing finger to the nut.

## Limits

- Stet's pages are experimental, and this one has only been tried in Chromium. Nobody has judged its tone by ear, and forced colors aren't supported.
- Sound needs https or localhost. The page says so if it can't start, and tries again with each note. Plucks wait without a message while it loads.
- The keys alone can't touch between fractions or at an unmarked one, press between dots, slide, or touch a ringing string, so the lesson's tasks 4, 6 and 8 need a pointer. P and T go by their letters, and not their places.
- A reload loses a recording that's under way, without asking. An invisible name doesn't count as blank.
- Practice may ask for a touch whose harmonic has faded while the string rings on. That touch mutes the note, which starts over with no miss.
- Over plain http, the strings that a sweep crosses between two frames share a moment, since the browser doesn't say when it came to each. That's an exception to rule 11.

## What's proved, and what's only tested

`stet prove` shows that the page's rules, and its model of the strings, keep these promises for every input, in each call that returns.

- **A touch lands where it should** (rule 2). It finds a fraction just when it's within reach, and at most two fifths of the way to the next one.
- **A touch favors the right harmonics** (rules 1 and 2). At a fraction it damps all but the multiples of the denominator, on a pluck or on an unpressed string that's ringing. Between fractions it damps them all. The note is the lowest that's left. A press shortens the string, and damps nothing if it was ringing freely.
- **The others die away.** About a third of a second after a pluck, at any speed and at 44.1 or 48 kHz, each damped harmonic is silent, and an open or harmonic note is still ringing. After a later touch, the proof is only that damped harmonics fade fast, and favored ones up to 1,500 Hz slowly.
- **The right fingerings are offered** (rule 3). An open string or a marked harmonic is offered just when it's within the tolerance. Each string has one pressed way, within a fifth of a cent, for each of the piano's notes from 1 to 39 semitones above its own. Nothing else is offered, and nothing twice.
- **A key plucks under the last finger** that came to its string, or else under the hovering hand. One finger never moves another, a waiting finger's move along its string is silent, and a slide never plucks. That a lift is silent is only tested.
- **A piece moves only a note that a piece plucked** (rule 10). That each gesture is put down to the right player is only tested.
- **Each pluck reaches the speaker** once and unchanged, and nothing else can send it sound. This relies on Stet's experimental model of a page. The synthesizer gives no level to a harmonic that's too high to play.
- **A recording keeps its plucks' moments** (rule 11). Each note is one of your plucks, exactly as long after the first as it was stamped. There are at most 64, in order and within 60 seconds, and a slide or a touch changes only the last note on its string. A new phrase takes the lowest number that's free in its tab. It's only tested that the stamps are when you played, that slides and touches keep theirs, and that no gesture is lost.
- **Recoloring does no harm** (rule 4). Each note keeps its moment, and is either as played or an offered way for its name, in the chosen color. One that's muted, has an arrow or has the color is as played. No slide or touch lands on another note, and the best way on a free string is taken. It's only tested that every note which can be recolored is, which strings are free, and where the last finger was.
- **Practice judges a pluck rightly.** It skips just the muted notes, and a pluck is a miss just when its name or color is wrong. Given a string and a next name that it can reach, a slide's mark is within a fifth of a cent. Starting a note over keeps your place and your misses. Following a note through its arrows, and when it starts over (rule 9), are only tested.
- **Slowing keeps the rhythm** (rules 7 and 8). It keeps every gesture in its order, and makes each pause exactly twice or four times as long. What you play is always at full speed. It's only tested that no pitch or writing changes.

Fading needs each step of time to be between zero and about 30 years, and a phrase needs its gestures in order. Both are checked on every call.

The proofs stop at the rules and the model. What follows is only tested, by `stet test --scripts`.

- **The pitches and their names are tested,** and the proofs take them on trust. The offered ways are compared with a separate calculation in hertz, and every place's name is checked.
- **The sound is measured.** The synthesizer's samples are compared with a plain sum of sines, and scripts listen to the built page in Chromium.
- **Generated phrases are played** on the strings' model, in each color and at each speed, and compared with their writing (rules 4 and 7). A touch that comes just as its harmonic dies out could be written one way and heard the other, and a slowed mute of a note that has just died may not show its "×".
- **Rules 5 and 6 are tested,** with reloads, two tabs, and full, damaged or blocked storage. The compiler checks only that Delete is called from one place, and that Record and Practice are fed from one.
- **The page around the rules is tested.** That covers where the pointer lands, what's drawn, keeping time, what ends what, the lesson, other keyboards, phones, and the four steps at the top of this file.

## The code

| In site/src | What it has |
|-|-|
| rules/ | These are plain types and functions, with their claims. Start with `places`, `vibration` and `ways`, which hold rules 1 to 3. |
| `keys`, `moments`, `player` | These turn the keys and pointers into gestures, each with its moment. |
| `strings`, `speaker`, `performer` | Every gesture goes to `strings`, which passes it to the `speaker`. The `performer` plays one piece at a time. |
| `finder`, `sheet`, `library` | These hold the chosen note, the chosen phrase and the saved phrases. |
| `recorder`, `playback`, `practice`, `session` | The first three run Record, Play and Practice. `session` starts them, and has the table of what ends what. |
| views/ | These draw the page, with their style sheets beside them. |

After a change, run `stet prove` and `stet test --scripts`. If you changed a saved type, run `stet accept` too, and commit saved/. `stet release` writes the site to site/dist.

The page uses Stet's look, icons, dialog and shortcuts. It leaves out extra/data_table, since the fingerings and a phrase's notes are buttons to play and not rows to sort, and widgets/tabs, since the three colors of ways are meant to be seen together. A phrase, its speed and its color are chosen with plain buttons, since tabs, or the select in widgets/menus, would take the arrows from the hand. It leaves out extra/zoomable, whose drag would compete with a slide, and widgets/tooltips, since a place's name has to follow the finger with no delay. The sound warning and the news of a phrase aren't widgets/toasts, which would lie over a phone's strings.
