# The Lightest Touch

A guqin, the long seven-string Chinese zither, to play in a browser. Touch a string lightly at a simple fraction of its length, and it divides into loops and rings like a bell. The page synthesizes all of its sound.

    stet run --watch    # serves it at http://127.0.0.1:8080
    stet prove && stet test --scripts
    stet release        # writes the site to site/dist

It's written in Stet, whose pages are experimental. It has only been tried in Chromium. Sound needs https or localhost, and the page says so if it can't start, and tries again with each note.

## Playing

- **Pluck** with the keys 1 to 7, or click a string beside the bridge. The top row works on any layout, unless Ctrl, Alt or Meta is held. A key that types a digit from 1 to 7 plucks that string, wherever it is.
- **Touch lightly** by clicking a string level with a dot. Or rest the pointer there, and each key that you pluck is touched at that place. The left and right arrows move from dot to dot, and Escape takes the hand away.
- **Press and slide** (P, and T to go back) by holding a string down and dragging along it.
- Turn off **A click also plucks** to touch a string that's already ringing, or to play with two fingers on a touch screen.
- **Choose a note** on the piano to see its open, harmonic and pressed fingerings, and hear them echoed one after another. While the piano or the tolerance has the focus, it has the arrows too, and the hint under the qin says so. Escape gives them back to the hand.

A lesson of eight tasks runs along the top. A touch counts toward one only if it gives its own note. **Listen** plays a short study that was written for the page.

## Phrases

- **Record** keeps her playing from the first pluck until **Stop**. Each pluck begins a note, which includes what her left hand then does to it. It ends by itself 60 seconds after the first pluck, or at a 65th, which isn't kept. With no pluck, nothing is kept.
- A new phrase is chosen, and called "Phrase N", with the lowest free number. It can be renamed, or deleted after confirming. Phrases are saved in the browser, and the page says if one couldn't be. If the browser refuses its storage, the page says as it opens that they couldn't be read. All else works, and they're back at a reload once storage is allowed. With twelve kept, Record is refused. The study is listed too, and can't be renamed or deleted.
- The chosen phrase is written out, with each note's name, color, string and place. A muted note is "×". A note whose name changes has each name where it turns back, and the last: "A3 → C4 → A3". Clicking a note plays it, and **Play** plays them all, in time.
- **Open**, **Harmonic** and **Pressed** recolor it, a note at a time. One that's muted, has an arrow or has the color stays as played. Any other takes the offered way that's nearest to where the last fingered note now begins, or to dot 7, and loses its vibrato. Ties go to the lower-numbered string, then toward the bridge. A string is skipped if an earlier note has yet to finish on it, or another note plucks it within a tenth of a second. Notes that still lack the color are marked and counted.
- **Full**, **Half** and **Quarter** set the speed of Play, and of a written note that she clicks. At Half the plucks are twice as far apart, and a slide or a vibrato takes twice as long. At Quarter it's four times. Listen, echoes, the list of ways and Record's 60 seconds keep their own pace. Changing the speed ends Play or a clicked note, but not Record or Practice.
- **Practice** marks the next note on the qin, and waits for a pluck of that name and color, on any string, which then has to be taken through the note's other names. Any other pluck is a miss. Muted notes are skipped. While a pressed note that she has begun waits for its next name, the mark is where her string gives that name in tune. If it has no such place, or the name is "×", the mark is at the written place. Once a note that she has begun dies away, or the page plucks its string, Practice goes back to that note's first prompt and mark. That isn't a miss, and earlier notes and misses stand.
- Starting one of the three ends whichever was under way, keeps a recording, and scrolls the qin into view unless a finger is on it. Changing the phrase, color or tolerance ends Play and Practice. Play, Listen and an echo stop one another.

## The rules

1. A touch at a fraction in lowest terms favors exactly the harmonics that are multiples of its denominator. This is about a string that swings over its whole length.
2. A touch between those points gives a muted note.
3. The fingerings offered include every open string and marked harmonic within the stated tolerance.
4. Play sounds each note as it's written, and recoloring never changes a note's name or moment.
5. Nothing changes a kept phrase's notes, and only Delete loses it.
6. Only her own playing is recorded, passes a note or counts toward the lesson.
7. At every speed, a phrase's notes keep their order, their rhythm and their pitches.
8. The speed never changes a kept phrase, its writing, or the sound of a note that she plucks herself.
9. Practice asks her to go on only with her own, ringing note.
10. The page's finger never bends or mutes another note. Its slides, touches and mutes belong to the note that it plucked, and the rest of them are left out once she, the piano or the list of ways plucks that string. The piece goes on in time, and its later notes sound as written. That's so for Play, a clicked note, Listen and an echo.
11. A phrase keeps the rhythm that she played, by key or pointer, to within 10 milliseconds, whether or not the sound had started.

Where the brief is silent, this is what was decided.

- The simple fractions are the 21 with a denominator up to 8. Thirteen have dots. The sevenths, 3/8 and 5/8 ring too, but aren't marked, so they aren't offered.
- A fingertip has width. It finds the nearest fraction within 0.8% of the string's length, or 1.5% on a touch screen. Where two fractions are closer than that allows for, the middle fifth of the gap between them is still muted.
- The strings are C2 D2 F2 G2 A2 C3 D3, in pure fifths from A at 110 Hz. The notes to choose are the equal-tempered ones from C2 to D6.
- The tolerance is shown beside the piano. It starts at ±25 cents, and goes from 1 to 49.
- A note rings on after the finger lifts, even a pressed one, so that a click is enough to play it. Pressing has no frets, and doesn't snap.
- A finger counts as the left hand's unless it came down in the first tenth of a string or beyond the nut, where it plucks. Escape takes every finger away, even one that's still on the glass.
- What the page plays for her, from **Listen**, **Play**, a written note, the piano or the list of ways, has its own fingering, wherever her fingers are.
- A pressed place is named by the dot before it and the nearest tenth of the way to the next, or to the nut, up to "dot 13.9". Before dot 1 it's the nearest hundredth of the way from the bridge, as in "dot 0.90". No two notes that are offered pressed on one string have the same name.
- In a window from 320 to 639 pixels wide, the qin stands upright, with the mode switch below it, and then the current note and Stop. All fit in a height of 664 pixels, and the strings are at least 500 long and 22 apart.
- Nothing that the page shows or hides moves the qin. The sound warning has room kept for it above the qin, and never covers a string. If the list of ways gets shorter while the page is scrolled down, it leaves a blank until she scrolls back up.
- A string has 40 harmonics. The picture shows 16 of them, in slow motion. With reduced motion on, a ringing string shows its loops without swinging, and the part from a pressing finger to the nut lies still.

And for phrases:

- A note has the color that it was plucked in. A muted one lacks every color. Its later names are what the string then sounds, so a touch that comes too late to find its harmonic is "×".
- A vibrato keeps a string busy too, and so does a pluck exactly a tenth of a second away. The last fingered note may be a muted one.
- In Practice, plucking a note with arrows again starts it over, and isn't a miss. A quick slide that passes over a name has reached it. A slide to her string's own note is marked at the nut or just short of it, and one above the piano's notes is marked too.
- Clicking a written note stops Play, Listen or an echo, but not Record or Practice. Listen and an echo go on through those two.
- A slowed note fades at the slower speed until its last slide or touch, so that the finger finds it as it was recorded. It fades as usual after that, or if it has none, or once it's stopped. A finger damps as fast at any speed.
- The page opens on the study, as played and at Full. The color stays chosen from one phrase to the next, and the speed from one phrase or color to the next. A recording that's still under way at a reload is lost.
- A name can't be blank, but may be the same as another. A phrase that couldn't be saved lasts until the page is closed, and is tried again with the next change. One that can't be read is reported, and left alone.
- Tabs share their phrases. If two record at once with eleven kept, both recordings are kept.

The owner has decided these.

- **The keyboard needn't do all that the pointer does.** The keys alone can't touch between fractions or at an unmarked one, press between dots, slide, or touch a string that's ringing. So tasks 4 (Miss on purpose), 6 (Make it sing) and 8 (Find the hidden bell) need a pointer.
- **Of the left hand's fingers on a string, the one that came last decides.** When it lifts, is interrupted or moves to another string, the one before takes over, from wherever it now is. Taking over makes no sound, and leaves the ringing note alone. So does moving a waiting finger along its string. All of them are shown.
- **A light touch mutes a ringing pressed note,** even at a dot, since the dots aren't the fractions of the shortened string.
- **Ninths and finer fractions count as between,** and the middle fifth of each gap is muted.
- **A note that she damps is written "C3 → ×".** So it keeps its color, and Practice has her mute it. Only a note that's plucked muted is a plain "×", and is skipped.
- **Practice takes one note at a time.** A pluck during a slide is a miss, even if the phrase has it there, though the slide can still be finished.
- **Her touch on a note that the page plucked isn't her own playing,** for Record, Practice or the lesson.

The owner has accepted these limits too.

- A pointer that a scroll leaves on the qin is her hand.
- Practice's mark moves only for a pressed note. It begins where she recorded it, even off pitch.
- A finger that she sets on a ringing string belongs to the ringing note.
- A reload doesn't ask about a recording, and an invisible name isn't blank.
- Plucks wait without a message while the sound loads.
- P and T go by their letters, and forced colors aren't supported.

## What's proved

`stet prove` shows these for every input, of each call that returns. They're about the page's rules and its model of the strings. Two things are only tested, for all of them:

- **The page around the rules.** That's turning a point of the screen into a place on a string, giving a rule the phrase, color, speed and tolerance that she chose, keeping time, and what's then drawn and heard.
- **Pitches and names.** That's the tables of the open strings' and harmonics' pitches, the frequencies that are synthesized, and the names that a note is written with. Recoloring and Practice take those names on trust.

For playing:

- **Where a touch lands.** A hover, a click or a drag finds a simple fraction just when it's within 0.8% of the string's length, or 1.5% for a finger, and at most two fifths of the way to the next fraction. So the middle fifth of every gap is muted, and every fraction is found from 0.7% away.
- **The hands.** A key plucks under the last finger that came to its string. With none there, it plucks under the hovering hand, which is away while any pointer is down. She never plucks the open string while a finger of the left hand is on it. One finger never moves another, or changes the order of the others. A waiting finger's move along its string plays nothing. A slide never plucks, and with **A click also plucks** off, the left hand never does. That a lift is silent is only tested.
- **Pressing.** A press or a slide shortens the string to the finger, and damps nothing on a string that was ringing freely.
- **What a touch favors.** A pluck under a touch at a simple fraction damps all but the multiples of its denominator. On an unpressed string that's already ringing, the touch keeps those multiples that were left. A touch between fractions damps every harmonic. The note is then the lowest undamped harmonic that's still sounding, or is muted if there's none.
- **That the others die away.** A pluck sounds every harmonic, and a finger alone adds no sound. If the string is then left alone, each damped harmonic is silent about a third of a second later, at any speed, at 44.1 or 48 kHz. An open or harmonic note still has at least 8% of the level that an open string starts with. For a touch on a ringing string, and for overtones, the proof is only that a damped harmonic fades fast, and a favored one up to 1,500 Hz slowly.
- **The fingerings.** For each note on the piano, an open string or a marked harmonic is offered just when it's within the tolerance. A string has one pressed fingering, within a fifth of a cent, if the note is 1 to 39 semitones above its own, and otherwise has none. No fingering is muted, is a touch with no dot, or is listed twice.
- **Nothing too high to play.** The synthesizer gives no level to a harmonic at or above half the sample rate, where it would sound as a false pitch. That one which was already sounding fades within 128 samples is only tested.
- **Whose note it is.** A note belongs to whoever last plucked its string: her, the piece that's playing, or the piano and its list of ways. A slide, touch or mute by a piece is played just when the string rings with a piece's note, and otherwise changes no string. Every pluck is played. It's only tested that each gesture is put down to the right one of those three.
- **The way to the speaker.** Each pluck that reaches the strings is sent to the speaker once, unchanged, and nothing else can send it sound. This relies on Stet's experimental model of a page.

For phrases:

- **What a recording holds.** Its gestures are made into a phrase one at a time. A pluck adds one note, unless there are 64. A slide or a touch changes only the last note on its string. The notes are in order, within 60 seconds, and none has a slide or a touch after the next pluck of its string. A new phrase's number is the lowest that no name in this tab's list has.
- **Her rhythm.** Given a moment for each gesture, in any order, each note is one of her plucks, and comes exactly as long after the earliest as that pluck did. The rest of rule 11 is only tested: that those are the moments at which she played, that slides and touches keep theirs, and that putting them in order loses none.
- **Little of rules 5 and 6.** The proof is just that Record and Practice are fed from one place in the code, and that Delete is called from one. It's only tested that they hear only her own playing, that Delete waits for her answer, and that a kept phrase isn't changed or lost.
- **Recoloring does no harm.** Every note keeps its moment. It's either as played, or a way of the chosen color that's offered for its name, with no vibrato. One that's muted, has an arrow or has the color is as played. No slide or touch lands on another note, and no recolored note is within a tenth of a second of another on its string. The way that's chosen is the best on a free string, by distance, string and place. It's only tested that every note which can be recolored is, which strings are free, and where the last finger was.
- **Practice.** It skips only muted notes, and never waits for one. A pluck is a miss just when its name or color is wrong. A right pluck passes a note with no arrows, and no other pluck passes a note. A slide or a touch is never a miss. The rule for a note with arrows is only tested: that she has to begin it with a right pluck, and then take that string through its names in order.
- **Practice's mark.** Given the string on which she began a pressed note, and its next name, the mark is on that string, within a fifth of a cent of the name. That's for a name from 0 to 39 semitones above the string's own. Otherwise the mark is at the written place. Keeping track of that string and name is only tested.
- **Going back to a note's start.** Practice then waits for the same note, with the mark at its written place and the same count of misses. The rest of rule 9 is only tested: that it goes back just when her note has died away or the page has plucked its string.
- **Speed.** Slowing keeps every pluck, slide and touch, with its fingering and in its order, and makes each pause exactly twice or four times as long. What she plays herself sets its string back to full speed. The rest of rules 7 and 8 is only tested: that Play and a clicked note take a phrase's own rhythm at the chosen speed, and that no pitch or writing changes.

The proofs about fading need each step of time to be between zero and about 30 years, and a recording needs its gestures in the order of their times. Both are checked on every call.

## What's only tested

- **That damping is heard.** Tests measure the synthesizer's samples at all 21 fractions, for a muted note, a slide, a touch on a ringing string, and the fingerings of five notes. They also compare it, sample by sample, with a plain sum of sines, over generated phrases.
- **What comes out of the browser.** site/test/listen.mjs plays the built page in Chromium, and records its output, past the audio thread, the reverb and the limiter. It hears open strings, a harmonic, a muted note, a slide, chords that the limiter holds back and that don't clip, and a note after the browser has suspended the sound, or the synthesizer has failed to load. It only runs with `--scripts`.
- **Other keyboards.** site/test/keyboards.mjs presses the top row as five layouts would.
- **That the qin stays still.** site/test/steady.mjs brings the warning on and off, and works each kind of control, at several sizes and scrolls.
- **The tables.** The open strings and harmonics offered for every note, at every tolerance, are compared with a separate calculation in hertz.
- **That a phrase sounds as it's written.** Generated phrases are played on the strings' model in each color, and what's heard is compared with the writing. Recoloring is compared with a plain model. A touch that comes just as its harmonic dies out could be written one way and heard the other.
- **That no pitch changes with the speed.** Generated phrases are played on the strings' model at each speed, and their pitches are compared. site/test/phrases.mjs hears a slowed slide in Chromium. Muting a note that has only just died out is silent at any speed, and when it's slowed the readout may not show its "×".
- **That phrases are kept.** Page tests cover a reload, full storage, a damaged phrase and two tabs. site/test/storage.mjs blocks site data in Chromium, and allows it again. site/test/phrases.mjs records the longest phrase in Chromium, and hears Play keep its time while the synthesizer loads.
- **That a phrase keeps her rhythm.** site/test/rhythm.mjs records in a newly started Chromium, and while the page is held up, with keys, a mouse and a finger, and reads back the moments that were saved. Over plain http a browser doesn't say when a sweep came to each string, so those that it crosses between two frames share a moment.
- **The names of places.** Every place on a string is checked, and so is every pressed way, for a name that another note has.
- **Several fingers.** Generated moves of three fingers on three strings are compared with a plain model of who came last.
- **The page.** That covers where the pointer lands on each size of board, the loops that are drawn, the whole string with and without reduced motion, the readout, the lists for every note, the lesson, Record, Play and Practice and how they end one another, what a change of speed ends and leaves alone, the hint and the arrows, two fingers at once, interrupted gestures, a hidden tab and a phone's layout.

Nobody has judged the tone by ear.

## The code

| In site/src | |
|-|-|
| rules/ | Plain types and functions. Start with `places`, `vibration` and `ways`, which hold the three rules. `decay` fades a harmonic, and `ringing` proves what's left after a pluck. `synth` makes a vibration into sound, and `motion` makes it into a picture. `qin` has the seven strings, and whose note is on each. `recording`, `phrases`, `writing`, `recoloring`, `practice` and `shelf` have the rules for phrases, and `scores` slows one to a `speed`. |
| `strings`, `player`, `finder`, `performer`, `speaker`, `keys`, `session`, `library` | The page's state. Every note goes through `strings.play`. `session` has the chosen phrase and what's under way, and `library` has what's saved. After changing a saved type, run `stet accept`, and commit saved/. |
| views/ | What's drawn, each with its own style sheet. |

The page uses Stet's look, icons, dialog and shortcuts. It leaves out extra/data_table, since the fingerings and a phrase's notes are buttons to play and not rows to sort, and widgets/tabs, since the three colors of ways are meant to be seen together. A phrase, its speed and its color are chosen with plain buttons, since tabs, or the select in widgets/menus, would take the arrows from the hand. It leaves out extra/zoomable, whose drag would compete with a slide, and widgets/tooltips, since a place's name has to follow the finger with no delay. The sound warning and the news of a phrase aren't widgets/toasts, which would lie over a phone's strings.
