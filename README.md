# Invented Language Relay

This is a web app for people who invent languages, and want to play a translation relay. A host writes
a short story in their language. The next player deciphers it from its word list, translates it into
their own, and passes it on. When the host ends the relay, everyone sees how the story drifted.

The game is spoiled if a player can guess the text from a language that they know. So players list
their languages, and what each evolved from, and nobody is handed a relative of one that they know.
The app suggests who goes next, and looks ahead so that as few as possible are stranded.

A host can give each turn a deadline, after which the text moves on by itself. Players can list the
days that they're away. An invented language's page gathers its words from the word lists of its
passages. NOTES.md has the rules in full.

## Play a relay
In this example you play both Ann, who hosts, and Bo. Start the server from this folder. It needs no
settings, and saves in data/.

    stet run --watch

1. **Join as Ann.** Once the terminal says "Open http://127.0.0.1:8081", open that address, and press
   "Create an account". Enter `ann@example.com`, `Ann` and `a-password`, and press "Join". No mail is
   sent. The terminal prints it among the lines of its log, with a code of your own:

       mail: not sent, to "ann@example.com": "Your code to join"
       mail:   z6k8-4fbp-rw6p

   Enter that code, and press "Join" again.
2. **Register her language.** Go to "My languages", and press "Register a language". Name it `Velish`,
   and press "Add to the catalog". A real player would also say what it evolved from, and list the
   other languages that they know.
3. **Start the relay.** Go to "Relays", and press "Start a relay". Give it the title `The Fox`, and
   press "Start". Ann's desk opens.
4. **Sign Bo up.** In a private window, repeat the first two steps with `bo@example.com`, `Bo` and the
   language `Oru`. Go to "Relays", open The Fox, and press "Sign up". The page says "We suggest Bo, who
   knows nothing related to Velish."
5. **Write the opening, and hand it over.** At Ann's desk, enter `The fox stole the moon.` as the story
   in plain words, `Miren tolu-ek ketha.` under "In Velish", and this word list:

       miren = fox
       tolu = steal
       -ek = PAST
       ketha = moon

   Press "Pass it on…", and then "Pass it to Bo". Her passage is now locked.
6. **Translate it.** Bo's desk opens by itself. It shows Ann's words with "fox", "steal-PAST" and "moon"
   under them, but not her plain version. Enter `The dog took the moon.` under "What you think it says",
   `Puka nawa hemi.` under "In Oru", and this word list:

       puka = dog
       nawa = took
       hemi = moon

   Press "Pass it on…". Nobody else is waiting, so the dialog says "No eligible player remains." Press
   "Lock my passage".
7. **End the relay.** Reload Ann's window. Otherwise her first try is stopped, in case she hasn't
   noticed that the text has moved. Press "End the relay", and then "End it and show the story".

Both windows now show that the story began as "The fox stole the moon." and became "The dog took the
moon." The drift chart gives Velish 100% and Oru 33%, and says that "moon" made it all the way.

## How a passage is glossed
A *gloss* is the meaning that's shown under a word, which the page finds in the passage's word list.
The list has a suffix as "-an" or "=an", a prefix as "ka-" or "ka=", and a stem as "miren". A stem may
also be listed as "tol-", and then needs a suffix. The list's hyphens may have any shape, and it may
have a phrase such as "toki pona" too.

A hyphen in the passage ends a *part*, and a listed compound counts as one part. Where a word can be
read in several ways, these decide, in order.
1. A part that's listed isn't split further, unless the word can't be read otherwise.
2. A part is read as an affix and not as a separate word, so long as a stem is left.
3. The word is read in as few pieces as it can be.
4. **A tie is settled from the end of the word,** at the first piece where the readings differ. A
   suffix beats a prefix, which beats a word, which beats a stem such as "tol-". Between two of a
   kind, the longer wins. So if "ka", "ka-", "an" and "-an" are all listed, "ka-an" is "ka" and "-an".

## Known limits
- An entry such as "tol-" may be a stem or a prefix, so `na- = not` and `-an = PL` gloss "na-an" as
  "not-PL". To list only a prefix, write "na=".
- An unlisted word gets the gloss of a listed one that differs only in case, or by an apostrophe at its
  edge, as with "qa'" and "qa".
- A search of a language's words tells shapes of apostrophe apart, and ways of typing an accent.
- Backspace in the empty field of known languages removes one, with no question.
- Nobody is mailed when their turn is taken back or they're removed from a queue, and a delayed "It's
  your turn" may be out of date.
- The suggested order may rely on someone who is away for long.
- Two players may have one name.
- An opening of only small words, such as "It is as it was.", gives everyone 100% in the drift chart.
- The catalog knows that "Na´vi" is Na'vi, and that "TokiPona" is Toki Pona. **Any other spelling, such
  as "Navi", counts as another language,** which is unrelated until it's given a parent.
- The app can't tell whether people are honest about what they know, or whether two accounts are one
  person.

## What's proved
Everything in this section is proved for every input, by `stet prove`. The proofs are about what the
server saves and sends. They trust Stet's store to keep what it's given, and don't rule out that a
request panics. The next section says what they leave to the tests.

**No request can break these rules,** including any kind that's added later. Each save also checks them.
- At the moment that someone is handed a passage, its language shares no ancestor with any that
  they're listed as knowing, at any depth of the catalog. Only they can add to that list. This goes by
  the catalog's entries, so a language that's listed under two spellings counts as two.
- Nobody is handed a passage while their account is disabled, or if they've listed an absence for
  that day or for any up to the turn's deadline. An extension may still run into one. Only they can
  change their absences, and they can't add an eleventh.
- A turn's deadline is its hand-over plus the relay's turn length at that moment, and the opening has
  none. It never moves earlier, and only the host moves it, before it has come.
- No turn runs out before its deadline, and nothing is saved or passed on from then on.
- A passage is handed on only by its author or the host, or when its holder runs out of time. Every
  rule here covers that hand-over too.
- A turn goes only to a player who signed themselves up with a language of their own, and follows a
  passage that was passed on. Nobody has two turns in one relay, and at most 60 wait.
- Only its author writes a passage or passes it on, and it never changes after that.
- A relay is ended only by its host, or by staff while its host is disabled. Its turns, queue and
  passages never change after that.
- An account can't start a relay while the server counts 20 that it started in the last 24 hours.
- A language is changed only by staff or by its keeper, who added it or was credited with it.

**These are true of the saved data at every moment.** No request can spoil them, and a release
won't start on data that breaks one. src/validity.stet has them all.
- A running relay has its opening, and an ended one has no open turn.
- The chain never forks. One player holds the text at a time, and what they were handed is the
  newest passage that was passed on.
- A turn that was passed on has a passage whose text, meaning and word list aren't blank.
- No language descends from itself, inventors know their own, and one that's in use stays listed.

**The server gives these answers.**
- The list of who could go next is for the newest passage's language, and has each waiting player
  once. It marks exactly those who know a relative of that language, and exactly those who are away.
  It warns exactly when the holder knows a relative of what they were handed.
- The suggested player is waiting, eligible and not away, and there's no suggestion only if nobody
  is. They're first in the suggested order, in which nobody knows a relative of the language before
  theirs.
- It names an eligible player to wait for exactly when there are some and all are away.
- A player's desk has exactly the text, word list and notes that they were handed, and what they've
  saved. It has nothing of any other passage, and nothing of what anyone else's means.
- A relay's story is empty until the relay has ended. Then it has every passage that was passed on
  and no other, as its author left it, and each follows the one that it was translated from.
- A language's words are gathered from every word list in that very language that the reader wrote or
  was handed, or that has been revealed, and from no other. Wherever a word is given a meaning, the
  server read the two from a line of such a list in each relay that's linked.

**Six requests pass their own checks exactly when NOTES.md allows them.** They are signing up, passing
on a passage that's judged ready, handing on one that nobody holds, extending a deadline, ending a
relay, and withdrawing the credit for a language.
- Any eligible player who isn't away or disabled can be chosen, and then holds that passage.
- What's locked is what its author saw.
- An extension adds just the days that were asked for.
- The host can always end the relay, and so can staff while the host is disabled.
- A language whose credit is withdrawn keeps the rest of its entry, and is known by the same players.

**These changes do what they should.**
- When the server ends an overdue turn, the turn is marked as having run out, and its passage is left
  waiting only if nobody could take it. A turn that isn't overdue is left alone.
- A player whom staff have just disabled is in no running relay's queue. The clean-up for a start of
  the server removes disabled players from those queues, and nobody else.
- A new language is saved with the parent that was given.
- Saying that you know a language, or don't, changes that and nothing else on anyone's list.

**Only the desk, the story and a language's words can read someone else's passage.** The compiler
checks that, but doesn't follow a copy that those three have returned. None of them can change the
saved data, so nor can reading or searching the words. The words get a passage's word list at most,
and nothing if the reader may not see it. Apart from those, each save checks that a locked passage
isn't blank, and is proved never to refuse a request for that.

## What's only tested
Nothing in this section is proved. `stet test --scripts` tries it on examples and on generated input.

**Each save checks three more rules,** and is refused if it breaks one. A language isn't given a name
that's already listed. Only staff set someone else's name. Once a host has been told that a stuck
passage can be taken, that isn't forgotten until the next hand-over.

**The proofs above stop short of these things.**
- The suggested order reaches the most players. The search is complete for up to 12 who are waiting,
  and is compared with a plain search that far. Past 12, it's the best that was found.
- The right languages are named as the reason that someone can't go next. The day that someone is free
  from is right, and the player to wait for is the one who is free first.
- An overdue turn is ended on time and without fail, and its passage goes to the player whom the page
  suggests.
- A disabled player is never suggested. That rests on staff's request disabling the account, on its
  being unable to sign up then, and on each start running the clean-up.
- The checks on each save let the six requests through, which is only partly proved. All other allowed
  requests are accepted, a draft is saved as it was typed, and a correction to a parent is saved.
  src/model.tests plays random steps on the server and on a plain model, and compares the two.
- A passage is rightly judged ready, so that each line of its list is a word and its meaning, and each
  line is divided in the right place.
- An account's starts in the last 24 hours are counted rightly.
- A language's page leaves out no word or meaning, and has no word without a meaning. src/words.tests
  compares the rows, their order, their count, the search and the pages with a plain model.
- No other reply gives a passage away, to the host, an admin or a visitor. The tests for leaks try
  every export. Three leave out ending the relay, and two handing on, which are meant to show it.
- No request panics. A search sends generated requests from 128 seeds, which is about ten minutes of
  `stet test --thorough`. It can't withdraw an invitation, so a scene tests that.

**The rest of the app is tested in these ways.**
- Scenes test reminders, what each mail says, that none quotes a passage, and noticing that a stuck
  passage has gained a player. The model counts reminders and that mail too.
- Scenes test which absences are refused, and that others learn no more of one than when its player
  is free. They also test accounts, races, lost replies and crashes.
- test/full_relay.py plays a relay of the largest size on the built server. Other tests check that
  matching a player, and a start's check for loops, cost only a few readings of the deepest catalog.
- Which names count as the same is tried with every character of Unicode.
- A word's reading and a line's phrases are compared with plain models, and each of Unicode's
  punctuation marks is tried around a word. Drawn passages check that no letter or mark is lost, and
  that just the unlisted words are pointed out.
- Scenes test the page, including the example above, the drift chart, the forms for a new parent, and
  who stays selected as a passage is handed over. In Chromium, they check at five sizes of screen that
  word lists are whole and that a language's name is in view.

## Working on it
    stet test           # checks the code and runs its tests, which need Node 22.15 and Chromium
    stet prove          # proves the claims
    stet release        # writes a release of the server, with the page in it, to out/

- src/ is the server. Start at state.stet, which lists the tables, and access.stet, which says who may
  see and do what. The files that end in _rows and _rules have each subject's rules for a save.
- kinship.stet, matching.stet, planner.stet and lineup.stet choose the next player, and src/proofs/ has
  lemmas. deadlines.stet and stalls.stet have the work that happens by itself, and words.stet gathers
  a language's words.
- site/ is the page, which starts in site/src/app.stet. Glosses start in site/src/glossing.stet, and
  readings.stet has the four rules above. share/ has what both sides use.
- The .tests files are the tests, and src/club.tests has the players that they share.

The page uses Stet's look, tree_view, data_table, diff_view, combobox, dialog, menus, tabs and
toasts. The route is an ordered list of stops, the drift chart is a list of bars, and a player's
absences are ten lines at most, so none is a data_table. It leaves extra/sortable, since the order
is worked out and not dragged, and extra/panes, since the desk's two halves scroll with the page and
stack on a phone. A language's words have data_table's page buttons without its footer, which would
offer pages of other sizes than 100.

## Who can join
Anyone may join, with a code that's mailed to them, so **a second account can get around secrecy and
the limits.** Its owner can be handed a passage that their first account may not see, as when a host
takes the text back and hands it to their other account. Each account also gets its own 20 relays a
day, and nobody can delete one. Whoever runs the server can read its files, passages included.

At /people, staff and admins invite members and disable them. Admins also give roles there, and can
demote or disable each other.

To require invitations, set `anyone_may_join` to false in share/joining.stet, and make a new release.
Give it ADMIN_EMAIL and ADMIN_PASSWORD if there's no admin yet. Staff and admins then invite people
at /people. Accounts that have already joined stay, and can be disabled there. test/full_relay.py
has its players join by themselves, so it only passes while anyone may.

## Putting it online
Stet's pages are experimental. After a change to the saved types, run `stet accept`. A new release may test the saved data as it first starts. If a row breaks a rule, it says so in its log, changes nothing and doesn't start (`stet doc STORE-RULES.invariants`).

Back up before you first start the release that has deadlines, since earlier releases refuse its data. Deadlines go by the server's clock, and keep running while it's stopped.

A language's words are gathered afresh for each request, and after each save while its page is open. That took 30 ms for 1,000 lists of 100 lines, and under a second for 100 lists of the greatest length. With 300 of those, a request ran out of memory. The Words section then shows an error, and the rest of the page still works.

To try a built server on your own machine, set SMTP=log, and it prints each mail, with any code to join.

For a hosting service, run `stet release --verify --target x86_64-linux-gnu` and then `stet deploy docker`, which adds a Dockerfile and out/backup. Ship everything in out/, and give it these settings. `stet doc DEPLOY BACKUPS` has the rest.
- HOST=0.0.0.0 serves other machines, and PORT is 8080 by default. HOSTS lists the names that people call it by, separated by commas, such as notes.example.com or a router's nas.lan or nas.fritz.box. The server refuses any other, apart from an address or a local name such as localhost.
- STET_BEHIND_PROXY=https says that a proxy in front of it handles TLS. With no proxy, as on a local network, set it to `none`. Passwords and cookies then travel unencrypted.
- DATA is the folder that it saves in, which has to be on a disk that lasts. After the first start, set DATA_THERE=1, so that it won't start empty if that disk is missing. Back it up with `out/backup --from FOLDER --to NEW_FOLDER`, and never with cp.
- ADMIN_EMAIL and ADMIN_PASSWORD add an admin. Use an address that's yours, since its mail can reset the password. If no admin can sign in, a new address adds another.
- SMTP is the mail relay's HOST:PORT, and SMTP_LOGIN is user:password@HOST if it needs a login. MAIL_FROM is the sender's address, and SITE_URL is where a mail's links lead.
