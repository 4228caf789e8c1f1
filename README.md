# The Lightest Touch

A guqin, the long seven-string Chinese zither, to play in a browser. Touch a string lightly at a simple fraction of its length, and it divides into loops and rings like a bell. The page synthesizes all of its sound.

    stet run --watch    # serves it at http://127.0.0.1:8080
    stet prove && stet test --scripts
    stet release        # writes the site to site/dist

A lesson of eight tasks runs along the top, and **Listen** plays a short study that was written for the page.

## Rules that always hold

1. A touch at a fraction in lowest terms favors exactly the harmonics that are multiples of its denominator. This is about a string that swings over its whole length.
2. A touch between those points gives a muted note.
3. The fingerings offered include every open string and marked harmonic within the stated tolerance.
4. Play sounds each note as it's written, and recoloring never changes a note's name or moment.
5. Nothing changes a kept phrase's notes, and only Delete loses it.
6. Only your own playing is recorded, passes a note or counts toward the lesson. Your touch on a note that the page plucked isn't your own playing.
7. At every speed, a phrase's notes keep their order, their rhythm and their pitches.
8. The speed never changes a kept phrase, its writing, or the sound of a note that you pluck.
9. Practice asks you to go on only with your own, ringing note.
10. The page's finger never bends or mutes another note. Once you, the piano or the list of ways plucks a string, a piece leaves out the rest of its own note there, and plays its later notes in time and as written.
11. A phrase keeps the rhythm that you played, by key or pointer, to within 10 milliseconds, whether or not the sound had started.

## The other rules

### The strings

- The strings are C2 D2 F2 G2 A2 C3 D3, in pure fifths from A at 110 Hz. Each has 40 harmonics, and the picture shows 16, in slow motion.
- The simple fractions are the 21 with a denominator up to 8. Thirteen have dots. The sevenths, 3/8 and 5/8 ring too, but aren't offered. Finer fractions count as between.
- A touch finds the nearest fraction within 0.8% of the string's length, or 1.5% on a touch screen, but the middle fifth of every gap is muted.
- Pressing has no frets, and doesn't snap. A light touch mutes a ringing pressed note, even at a dot.
- A note rings on after the finger lifts. A finger that you set on a ringing string belongs to the ringing note.
- A pressed place is named by the dot before it and the nearest tenth of the way to the next, or to the nut, up to "dot 13.9". Before dot 1 it's the nearest hundredth of the way from the bridge, as in "dot 0.90". No two notes that are offered on one string share a place's name.

### Your hands

- The keys 1 to 7 pluck. The top row works on any layout, unless Ctrl, Alt or Meta is held, and so does any key that types one of those digits.
- A pointer that comes down in the first tenth of a string, or beyond the nut, plucks. Anywhere else it's the left hand, which touches lightly (T), or presses and slides (P).
- A key plucks wherever the pointer rests, even if a scroll left it on the qin. The left and right arrows move the hand from dot to dot, and Escape takes every finger away, even one that's still on the glass.
- With **A click also plucks** off, you can touch a string that's already ringing, or play with two fingers.
- Of several fingers on a string, all are shown, and the last to come decides. When it lifts, is interrupted or leaves the string, the one before takes over from wherever it now is. Taking over, or moving while it waits, makes no sound and leaves the ringing note alone.
- In the lesson, a touch counts only if it gives its own note.

### The ways to play a note

- The piano has the equal-tempered notes from C2 to D6. Choosing one shows its open, harmonic and pressed fingerings, which an echo plays in turn.
- The tolerance is shown beside the piano. It starts at ±25 cents, and goes from 1 to 49.
- While the piano or the tolerance has the focus it has the arrows too, and the hint under the qin says so. Escape gives them back to the hand.
- Whatever the page plays has its own fingering, wherever your fingers are.

### Recording and keeping a phrase

- **Record** keeps your playing from the first pluck until **Stop**. It ends by itself after 60 seconds, or at a 65th pluck, which isn't kept. With no pluck, nothing is kept.
- A new phrase is chosen, and called "Phrase N", with the lowest free number. It can be renamed, or deleted after confirming. A name can't be blank, but may be the same as another. The study is listed too, and can't be renamed or deleted.
- With twelve kept, Record is refused. Tabs share their phrases, and if two record at once with eleven kept, both recordings are kept.
- Phrases are saved in the browser. If one couldn't be, the page says so, holds it until it's closed, and tries again with the next change. One that can't be read is reported, and left alone.
- If the browser refuses its storage, the page says so as it opens. All else works, and the phrases are back at a reload once storage is allowed.

### Writing and recoloring

- Each pluck begins a note, which includes what the left hand then does to it. It's written with its name, the color that it was plucked in, its string and its place.
- A note whose name changes has each name where it turns back, and the last: "A3 → C4 → A3". Those are what the string then sounds, so a note that you damp, or touch too late to find its harmonic, is "C3 → ×". Only one that's plucked muted is a plain "×", and it lacks every color.
- **Open**, **Harmonic** and **Pressed** recolor a phrase, a note at a time. One that's muted, has an arrow or has the color stays as played. Any other loses its vibrato, and takes the offered way that's nearest to where the last fingered note, even a muted one, now begins, or else to dot 7. Ties go to the lower-numbered string, and then toward the bridge.
- A string is skipped if an earlier note has yet to finish on it, even with a vibrato, or another note plucks it a tenth of a second away or less. Notes that still lack the color are marked and counted.

### Play and its speed

- Clicking a written note plays it, and **Play** plays them all, in time. **Half** and **Quarter** make those two, with their slides and vibratos, take twice and four times as long. They slow nothing else.
- A slowed note fades slowly until its last slide or touch, or until it's stopped, so that the finger finds it as it was recorded. Otherwise it fades as usual, and a finger damps as fast at any speed.
- The page opens on the study, as played and at Full. The color and the speed stay chosen as the phrase or the other changes.

### Practice

- **Practice** marks the next note on the qin, skipping muted ones. It waits for a pluck of that name and color, on any string, which you then take through the note's other names, including a "×". A quick slide that passes over a name has reached it.
- Any other pluck is a miss, even one that the phrase has during a slide, though the slide can still be finished.
- The mark begins where the note was recorded, even off pitch. Once you've begun a pressed note, it moves to where your string gives the next name in tune, from the nut to above the piano's notes. It stays at the written place for "×", for a name out of reach, and for the other colors.
- A note that you've begun starts over if you pluck it again. If it dies away, or the page plucks its string, Practice goes back to its first prompt and mark. Neither is a miss, and earlier notes and misses stand.

### What ends what

| This | Ends |
|-|-|
| Record, Play, Practice, or the Stop under the qin | A recording, which is kept, and Play, Practice and a clicked note |
| A change of phrase or color, or the end of Practice | Play, Practice and a clicked note |
| A change of tolerance | Play, Practice, a clicked note and an echo |
| A change of speed | Play and a clicked note |
| Choosing or clearing a note on the piano, or playing one of its ways | An echo |
| Play, a clicked note, Listen or an echo | Whichever of those four was playing |

A Record that's refused ends only a recording.

### The screen

- Record, Play and Practice scroll the qin into view, unless a finger is on it. Nothing that the page shows or hides moves the qin, so the sound warning has room kept for it above the strings, and a list of ways that gets shorter leaves a blank until you scroll back up.
- In a window from 320 to 639 pixels wide the qin stands upright, with the mode switch below it, and then the current note and Stop. All fit in a height of 664 pixels, and the strings are at least 500 long and 22 apart.
- With reduced motion on, a ringing string shows its loops without swinging, and lies still from a pressing finger to the nut.

## Limits

- Stet's pages are experimental, and this one has only been tried in Chromium. Nobody has judged its tone by ear, and forced colors aren't supported.
- Sound needs https or localhost. The page says so if it can't start, and tries again with each note. Plucks wait without a message while it loads.
- The keys alone can't touch between fractions or at an unmarked one, press between dots, slide, or touch a ringing string, so the lesson's tasks 4, 6 and 8 need a pointer. P and T go by their letters, and not their places.
- A reload loses a recording that's under way, without asking. An invisible name doesn't count as blank.
- Practice may ask for a touch whose harmonic has faded while the string rings on. That touch mutes the note, which starts over with no miss.
- Over plain http, the strings that a sweep crosses between two frames share a moment, since the browser doesn't say when it came to each. That's an exception to rule 11.

## What's proved

`stet prove` shows these for every input, of each call that returns. They're about the page's rules and its model of the strings. Two things are only tested, for all of them:

- **The page around the rules.** That's turning a point of the screen into a place on a string, giving a rule the phrase, color, speed and tolerance that she chose, keeping time, and what's then drawn and heard.
- **Pitches and names.** That's the tables of the open strings' and harmonics' pitches, the frequencies that are synthesized, and the names that a note is written with. Recoloring and Practice take those names on trust.

For playing:

- **Where a touch lands.** A hover, a click or a drag finds a simple fraction just when it's within 0.8% of the string's length, or 1.5% for a finger, and at most two fifths of the way to the next fraction. So the middle fifth of every gap is muted, and every fraction is found from 0.7% away.
- **The hands.** A key plucks under the last finger that came to its string. With none there, it plucks under the hovering hand, which is away while any pointer is down. She never plucks the open string while a finger of the left hand is on it. One finger never moves another, or changes the order of the others. A waiting finger's move along its string plays nothing. A slide never plucks, and with **A click also plucks** off, the left hand never does. That a lift is silent is only tested.
- **Pressing.** A press or a slide shortens the string to the finger, and damps nothing on a string that was ringing freely.
- **What a touch favors.** A pluck under a touch at a simple fraction damps all but the multiples of its denominator. On an unpressed string that's already ringing, the touch keeps those multiples that were left. A touch between fractions damps every harmonic. The note is then the lowest undamped harmonic that's still sounding, or is muted if there's none.
- **That the others die away.** A pluck sounds every harmonic, and a finger alone adds no sound. If the string is then left alone, each damped harmonic is silent about a third of a second later, at any speed, at 44.1 or 48 kHz. An open or harmonic note still has at least 8% of the level that an open string starts with. For a touch on a ringing string, and for overtones, the proof is only that a damped harmonic fades fast, and a favored one up to 1,500 Hz slowly.
- **The fingerings.** For each note on the piano, an open string or a marked harmonic is offered just when it's within the tolerance. A string has one pressed fingering, within a fifth of a cent, if the note is 1 to 39 semitones above its own, and otherwise has none. No fingering is muted, is a touch with no dot, or is listed twice.
- **Nothing too high to play.** The synthesizer gives no level to a harmonic at or above half the sample rate, where it would sound as a false pitch. That one which was already sounding fades within 128 samples is only tested.
- **Whose note it is.** A note belongs to whoever last plucked its string: her, the piece that's playing, or the piano and its list of ways. A slide, touch or mute by a piece is played just when the string rings with a piece's note, and otherwise changes no string. Every pluck is played. It's only tested that each gesture is put down to the right one of those three.
- **The way to the speaker.** Each pluck that reaches the strings is sent to the speaker once, unchanged, and nothing else can send it sound. This relies on Stet's experimental model of a page.

For phrases:

- **What a recording holds.** Its gestures are made into a phrase one at a time. A pluck adds one note, unless there are 64. A slide or a touch changes only the last note on its string. The notes are in order, within 60 seconds, and none has a slide or a touch after the next pluck of its string. A new phrase's number is the lowest that no name in this tab's list has.
- **Her rhythm.** Given a moment for each gesture, in any order, each note is one of her plucks, and comes exactly as long after the earliest as that pluck did. The rest of rule 11 is only tested: that those are the moments at which she played, that slides and touches keep theirs, and that putting them in order loses none.
- **Little of rules 5 and 6.** The proof is just that Record and Practice are fed from one place in the code, and that Delete is called from one. It's only tested that they hear only her own playing, that Delete waits for her answer, and that a kept phrase isn't changed or lost.
- **Recoloring does no harm.** Every note keeps its moment. It's either as played, or a way of the chosen color that's offered for its name, with no vibrato. One that's muted, has an arrow or has the color is as played. No slide or touch lands on another note, and no recolored note is within a tenth of a second of another on its string. The way that's chosen is the best on a free string, by distance, string and place. It's only tested that every note which can be recolored is, which strings are free, and where the last finger was.
- **Practice.** It skips only muted notes, and never waits for one. A pluck is a miss just when its name or color is wrong. A right pluck passes a note with no arrows, and no other pluck passes a note. A slide or a touch is never a miss. The rule for a note with arrows is only tested: that she has to begin it with a right pluck, and then take that string through its names in order.
- **Practice's mark.** Given the string on which she began a pressed note, and its next name, the mark is on that string, within a fifth of a cent of the name. That's for a name from 0 to 39 semitones above the string's own. Otherwise the mark is at the written place. Keeping track of that string and name is only tested.
- **Going back to a note's start.** Practice then waits for the same note, with the mark at its written place and the same count of misses. The rest of rule 9 is only tested: that it goes back just when her note has died away or the page has plucked its string.
- **Speed.** Slowing keeps every pluck, slide and touch, with its fingering and in its order, and makes each pause exactly twice or four times as long. What she plays herself sets its string back to full speed. The rest of rules 7 and 8 is only tested: that Play and a clicked note take a phrase's own rhythm at the chosen speed, and that no pitch or writing changes.

The proofs about fading need each step of time to be between zero and about 30 years, and a recording needs its gestures in the order of their times. Both are checked on every call.

## What's only tested

- **That damping is heard.** Tests measure the synthesizer's samples at all 21 fractions, for a muted note, a slide, a touch on a ringing string, and the fingerings of five notes. They also compare it, sample by sample, with a plain sum of sines, over generated phrases.
- **What comes out of the browser.** site/test/listen.mjs plays the built page in Chromium, and records its output, past the audio thread, the reverb and the limiter. It hears open strings, a harmonic, a muted note, a slide, chords that the limiter holds back and that don't clip, and a note after the browser has suspended the sound, or the synthesizer has failed to load. It only runs with `--scripts`.
- **Other keyboards.** site/test/keyboards.mjs presses the top row as five layouts would.
- **That the qin stays still.** site/test/steady.mjs brings the warning on and off, and works each kind of control, at several sizes and scrolls.
- **The tables.** The open strings and harmonics offered for every note, at every tolerance, are compared with a separate calculation in hertz.
- **That a phrase sounds as it's written.** Generated phrases are played on the strings' model in each color, and what's heard is compared with the writing. Recoloring is compared with a plain model. A touch that comes just as its harmonic dies out could be written one way and heard the other.
- **That no pitch changes with the speed.** Generated phrases are played on the strings' model at each speed, and their pitches are compared. site/test/phrases.mjs hears a slowed slide in Chromium. Muting a note that has only just died out is silent at any speed, and when it's slowed the readout may not show its "×".
- **That phrases are kept.** Page tests cover a reload, full storage, a damaged phrase and two tabs. site/test/storage.mjs blocks site data in Chromium, and allows it again. site/test/phrases.mjs records the longest phrase in Chromium, and hears Play keep its time while the synthesizer loads.
- **That a phrase keeps her rhythm.** site/test/rhythm.mjs records in a newly started Chromium, and while the page is held up, with keys, a mouse and a finger, and reads back the moments that were saved.
- **The names of places.** Every place on a string is checked, and so is every pressed way, for a name that another note has.
- **Several fingers.** Generated moves of three fingers on three strings are compared with a plain model of who came last.
- **The page.** That covers where the pointer lands on each size of board, the loops that are drawn, the whole string with and without reduced motion, the readout, the lists for every note, the lesson, Record, Play and Practice and how they end one another, what a change of speed ends and leaves alone, the hint and the arrows, two fingers at once, interrupted gestures, a hidden tab and a phone's layout.

## The code

| In site/src | |
|-|-|
| rules/ | Plain types and functions. Start with `places`, `vibration` and `ways`, which hold the three rules. `decay` fades a harmonic, and `ringing` proves what's left after a pluck. `synth` makes a vibration into sound, and `motion` makes it into a picture. `qin` has the seven strings, and whose note is on each. `recording`, `phrases`, `writing`, `recoloring`, `practice` and `shelf` have the rules for phrases, and `scores` slows one to a `speed`. |
| `strings`, `player`, `finder`, `performer`, `speaker`, `keys`, `session`, `library` | The page's state. Every note goes through `strings.play`. `session` has the chosen phrase and what's under way, and `library` has what's saved. After changing a saved type, run `stet accept`, and commit saved/. |
| views/ | What's drawn, each with its own style sheet. |

The page uses Stet's look, icons, dialog and shortcuts. It leaves out extra/data_table, since the fingerings and a phrase's notes are buttons to play and not rows to sort, and widgets/tabs, since the three colors of ways are meant to be seen together. A phrase, its speed and its color are chosen with plain buttons, since tabs, or the select in widgets/menus, would take the arrows from the hand. It leaves out extra/zoomable, whose drag would compete with a slide, and widgets/tooltips, since a place's name has to follow the finger with no delay. The sound warning and the news of a phrase aren't widgets/toasts, which would lie over a phone's strings.
