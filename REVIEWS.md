# Reviews

## 2027-01-09, of 7d251d3

I found four small bugs, and no leak of a passage, lost passage or panic.

I used the built server over HTTP and in Chromium, at desktop and phone sizes, and scenes for what
takes days. I tried odd words and names, paging while a list shrinks, the longest passages in
four-byte letters, a story of 41 passages, and a language in 320 relays. I also tried a visitor and an
admin, two devices on one draft, losing a turn while typing, eight requests at once, a kill, a mail
outage, an absence meeting a deadline and a restart, and data from the release before deadlines.

### Bugs

**1. A language can be listed twice with another apostrophe, and its speaker is then handed a relative.**
- Input: "Na'vi" is in the catalog, and Ann's language is its daughter. In My languages, Bo types
  "Na´vi" (U+00B4, a key on German and Spanish keyboards). He signs up for Ann's relay.
- Right: he's offered Na'vi, and a second entry is refused. NOTES.md refuses a listed name "whatever
  its case, its spacing or the shape of its apostrophes and hyphens", and "Na’vi" is refused.
- Seen: his only option is "Add “Na´vi” to the catalog", and that's accepted. He's suggested for Ann's
  passage and is handed it, with no warning.
- Also accepted beside "Na'vi": "Na\`vi", "Na′vi" (U+2032), "Naꞌvi" (U+A78C) and "Na＇vi" (U+FF07).
  Beside "Proto-Oru": "Proto–Oru" (U+2013), "Proto－Oru" (U+FF0D) and "Proto - Oru". Beside "Toki
  Pona": "TokiPona".

**2. On a phone, a language's page opens scrolled past the language.**
- Input: a screen of 390 by 800. The catalog has Oru, Tal, and 20 languages named A0 to A19. Tal has
  60 words. Open Tal's page by its address, by its link in a story, or by tapping it in the catalog.
- Right: the page shows Tal's name, descent and words, which are what was asked for.
- Seen: each time it scrolls down 1,055 pixels, to the catalog. Tal's name is 821 pixels above the top
  of the screen, and the search for its words is 498 above. With just two languages and six words,
  opening the address still puts the name off the screen. At 1280 by 700 the page opens at its top.

**3. Beside ordinary punctuation, a listed word gets no gloss, and its author is told that it's missing.**
- Input: the list has `sa = the`, `miren = fox`, `tolu = steal` and `ketha = moon`. The passage is
  `„sa miren“ ‘tolu’ miren—ketha sa ketha`, with a no-break space (U+00A0) between the last two words.
- Right: every word is glossed, and none is pointed out, since NOTES.md points out those that the
  list leaves out. Nothing is pointed out for `“sa miren” tolu miren — ketha sa ketha`.
- Seen: the author gets "Not in your word list: „sa, ‘tolu’, miren—ketha, sa ketha". The next player
  sees "?" under each of those. `[sa]`, `sa。`, `sa،` and `miren,tolu` get "?" too.

**4. The Words section ignores only some leading hyphens.**
- Input: a list whose words are `zu`, `–ka` (U+2013), `－ma` (U+FF0D, the full-width hyphen), `-ta`
  and `ama`.
- Right: ama, –ka, －ma, -ta, zu. NOTES.md sorts "ignoring case and one leading hyphen of any shape".
  The first of those is strictly a dash, but it's what a word processor makes of a typed hyphen.
- Seen: ama, -ta, zu, –ka, －ma. The small hyphen, U+FE63, also sorts after z.

### For the owner to decide
I saw each of these. None breaks a written rule, but each could hurt a player.
- **A search can miss a word that looks just like what was typed.** "ke'a" doesn't find "ke’a", and
  "má" doesn't find a "má" whose accent is a separate character. Those two "má" also get a row each.
  The desk's glosses treat both pairs as the same.
- **One Backspace too many forgets a language.** In the empty field of "Others that you know", each
  press removes the last language and saves that, with no question or undo. The player is then
  eligible for its relatives. Holding the key down doesn't do it.
- **A late mail can say that it's your turn when it isn't.** With mail down, Ann hands Bo the text,
  takes it back and hands it to Cy. Once mail is back, Bo's only mail says "The text has been handed
  to you. You have until 10:00 UTC on March 4, 2027." A reminder that's out of date is dropped.
- **With over 12 waiting, the suggestion can cost a player their turn,** as NOTES.md allows. For one
  queue of 17 in two families, the order reached 12, though one that starts with someone else reaches
  13. It's rare: 60 random queues of 16 to 20 all got a longest order.
- **Words run out of memory,** as README.md says. 260 lists of 4,000 different words worked, and with
  320 the section says only "Something went wrong." A dictionary of 1,200 lines, repeated in 320
  relays, took 0.1 s to gather and about 3 s to draw, so real use is unlikely to meet this.
- **The drift chart gives everyone 100% if the opening has only small words,** such as "It is as it
  was.", beside "Not one word made it all the way."

## 2027-01-09, a second review, of ac780b9

I found three more bugs, all in how a word list is shown to the next player, and no leak of a passage,
lost passage or panic. The code is as it was for the review above, so its bugs are still open.

I looked where that review didn't, on the built server, over HTTP and in Chromium. I tried affixes,
phrases and other scripts in the glosses, and the desk and the story on a phone. I tried slow and lost
connections while passing on and listing languages, two tabs on one draft, a shared computer, a session
that ends during typing, and a relay that moves on under an open dialog. I also tried invitations that
meet joining, one refused mailbox among good ones, far dates and time zones, a catalog of 950, a second
server on the same data, and data that's cut short, damaged, missing or linked. I couldn't try
`out/backup`, since `stet deploy docker` doesn't run here.

### Bugs

**1. An affix that's written with its hyphen can get another word's meaning, with no warning.**
- Input: Ann passes Bo `tolu-an ka-tolu miren-es`, with this word list.

      tolu = steal      an = in        ka = and       e = of
      miren = fox       -an = PAST     ka- = not      -s = PL
                                                      -es = ACC

  Each entry is on a line of its own, and `-s` comes before `-es`.
- Right: steal-PAST, not-steal and fox-ACC, or at least those among the readings. The form tells
  authors to list a suffix as "-an" and a prefix as "ka-", and `toluan katolu mirenes` gets just those.
- Seen: steal-in, and-steal and fox-of-PL, in Ann's preview, on Bo's desk and in the story. So the tense
  and the negation are lost, and `-es` is split where Ann wrote no hyphen. Nothing is pointed out to her.

**2. A listed phrase, or a compound with a suffix inside it, is said to be missing from the list.**
- Input: the passage `sa toki pona`, with `sa = the` and `toki pona = good speech`. Or the passage
  `miren-an-ketha`, with `miren = fox`, `-an = GEN` and `ketha = moon`.
- Right: "good speech" and fox-GEN-moon, with nothing pointed out. Every part is listed, and NOTES.md
  points out the words that the list leaves out.
- Seen: the author gets "Not in your word list: toki, pona", or "…: miren-an-ketha". The next player
  sees "?" under each. If `toki` and `pona` are listed too, only their own meanings are glossed.
- Also said to be missing: `ka=miren` with `ka= = and`, though `miren=ka` works with `=ka = too`.
  So are `tol-an` with its stem listed as `tol- = steal`, and `miren-an` with `–an = PL` (U+2013).

**3. On a phone, the word list cuts long words short, so that different ones look the same.**
- Input: a screen of 390 by 800. Bo is handed a list with `tusaatsiarunnanngittunga = I can't hear well`
  and `tusaatsiarunnanngittutit = you can't hear well`, and opens his desk.
- Right: each word is shown whole, as it is at 1280 by 800, since he deciphers the passage by this list.
- Seen: both rows say "tusaatsiarunnanng…". Tapping one shows no more, and the table doesn't scroll
  sideways. The meanings wrap.

### For the owner to decide
I saw each of these. None breaks a written rule, but each could hurt a player.
- **The suggestion can rely on someone who is away for a year,** as NOTES.md allows. Al and Bo are
  waiting, and Bo knows Al's language, so the order is Bo, Al. Zo, who is away until December 31, signs
  up. Zo knows the host's language and Bo's, and Al knows Zo's. The order becomes Al, Zo, Bo. Once Al
  has the text, only Zo can follow, and Bo waits for a year or a newcomer.
- **Two players can have the same name, and the page has no way to change one.** With two Sams who know
  Zhal, its keeper's menu has "Credit Sam as its inventor" twice, and the question that follows doesn't
  say which. The keeper can't undo the wrong choice.
- **A word that differs from a listed one only in case isn't pointed out,** though capitals matter in
  some languages. For `Qap qap`, "Add them" adds only `Qap`. After `Qap = win`, both are glossed "win".
- **Nobody is mailed when they lose a turn or a place by someone else's hand.** That goes for taking the
  text back, so a player may go on translating, and for removal from the queue. One click on Disable at
  /people, with no question, also takes a player out of every queue, and Enable doesn't put them back.
- **One member can switch the matching rule off for a family,** as NOTES.md allows. Di, who added
  Spanish, clears its parent. Bo, who knows Spanish, is then handed a daughter of Latin, with no warning.
- **A host can read a running relay through a second account,** as README.md says, by taking the text
  back and handing it to that account.
