# Invented Language Relay

A web app for people who invent languages. A host writes a story in theirs. Each player deciphers the
last one's passage from its word list, translates it into their own, and passes it on. The app
suggests who goes next, so that nobody gets a relative of a language they know, and looks ahead so
that as few as possible are stranded. When the host ends the relay, everyone sees how the story
drifted.

A host can give each turn a deadline. Its player is reminded a day before, and if they stay silent
the text moves on by itself. Players list the days that they're away, and keep their place
meanwhile.

The catalog lists each name once, whatever its case, spaces, hyphens and dashes, and whichever mark was
typed for an apostrophe. So "Na´vi" is Na'vi, and "TokiPona" is Toki Pona. **Any other spelling, such
as "Navi", counts as another language,** which is unrelated until it's given a parent.

An invented language's page gathers its words from the word lists of its passages, with links to the
relays that used them. A reader gets only those of passages that they may already see.

    stet run --watch    # serves it at http://127.0.0.1:8081, and prints the mail that it would send
    stet test           # checks the code and runs its tests, which need Node 22.15 and Chromium
    stet prove          # proves the claims
    stet release        # writes a release of the server, with the page in it, to out/

It starts with no settings and no data. Anyone can join, with a code that's mailed to them. To try a
built server on your own machine, set SMTP=log, and it prints that code. NOTES.md has the rules and
the open questions.

## How a passage is glossed
A word list has a suffix as "-an" or "=an", a prefix as "ka-" or "ka=", and a stem as "miren". A stem
may also be listed as "tol-", and then needs a suffix. The list's hyphens may have any shape.

A phrase such as "toki pona" may be listed too. Punctuation around a word doesn't hide it, and a mark
is a letter wherever the list spells the word with it.

A hyphen in the passage ends a *part*, and a listed compound counts as one part. Where a word can be
read in several ways, these decide, in order.
1. A part that's listed isn't split further, unless the word can't be read otherwise.
2. A part is read as an affix and not as a separate word, so long as a stem is left.
3. The word is read in as few pieces as it can be.
4. **A tie is settled from the end of the word,** at the first piece where the readings differ. A
   suffix beats a prefix, which beats a word, which beats a stem such as "tol-". Between two of a
   kind, the longer wins. So if "ka", "ka-", "an" and "-an" are all listed, "ka-an" is "ka" and "-an".

## What's proved
The proofs are about what the server saves and sends. What the page does with that is only tested.
They trust Stet's store to keep what it's given, and don't rule out that a request panics.

**No request can break these,** including any kind that's added later. Each save also checks them.
- At the moment that someone is handed a passage, its language shares no ancestor with any that
  they're listed as knowing, at any depth of the catalog. Only they can add to that list. This goes by
  the catalog's entries, so a language that's listed under two spellings counts as two.
- Nobody is handed a passage while their account is disabled, or if they've listed an absence for
  that day or for any up to the turn's deadline. An extension may still run into one. Only they can
  change their absences, and they can't add an eleventh.
- A turn's deadline is its hand-over plus the relay's turn length at that moment, and the opening has
  none. It never moves earlier, and only the host moves it, before it has come.
- No turn runs out before its deadline, and nothing is saved or passed on from then on.
- A passage is handed on only by its author or the host, or when its holder runs out of time. Every
  rule here covers that hand-over too.
- A turn goes only to a player who signed themselves up with a language of their own, and follows a
  passage that was passed on. Nobody has two turns in one relay, and at most 60 wait.
- Only its author writes a passage or passes it on, and it never changes after that.
- A relay is ended only by its host, or by staff while its host is disabled. Its turns, queue and
  passages never change after that.
- An account can't start a relay once it has started 20 in the last 24 hours. Counting them is only
  tested.
- A language is changed only by staff or by its keeper, who added it or was credited with it.

**These are true of the saved data at every moment.** No request can spoil them, and a release
won't start on data that breaks one. src/validity.stet has them all.
- A running relay has its opening, and an ended one has no open turn.
- The chain never forks. One player holds the text at a time, and what they were handed is the
  newest passage that was passed on.
- A turn that was passed on has a passage whose text, meaning and word list aren't blank. That each
  line of the list is a word and its meaning is only tested.
- No language descends from itself, inventors know their own, and one that's in use stays listed.

**The server gives these answers.**
- The list of who could go next is for the newest passage's language, and has each waiting player
  once. It marks exactly those who know a relative of that language, and exactly those who are away.
  It warns exactly when the holder knows a relative of what they were handed. Which languages it
  names as the reason, and the day that someone is free from, are only tested.
- The suggested player is waiting, eligible and not away, and there's no suggestion only if nobody
  is. They're first in the suggested order, in which nobody knows a relative of the language before
  theirs.
- It names an eligible player to wait for exactly when there are some and all are away. That it's the
  one who is free first is only tested.
- A player's desk has exactly the text, word list and notes that they were handed, and what they've
  saved. It has nothing of any other passage, and nothing of what anyone else's means.
- A relay's story is empty until the relay has ended. Then it has every passage that was passed on
  and no other, as its author left it, and each follows the one that it was translated from.
- A language's words are gathered from every word list in that very language that the reader wrote or
  was handed, or that has been revealed, and from no other. Wherever a word is given a meaning, the
  two are a line of such a list in each relay that's linked. Choosing the rows is only tested: that no
  word or meaning is left out, that no word appears without a meaning, and their order. So is
  dividing a line into its word and its meaning.

**These requests are accepted exactly when the rules in NOTES.md allow them:** signing up, passing a
passage on, handing on one that nobody holds, extending a deadline, ending a relay, and withdrawing
the credit for a language. That the checks on each save then let them through is partly just tested,
and so is judging whether a passage is ready.
- Any eligible player who isn't away or disabled can be chosen, and then holds that passage.
- What's locked is what its author saw.
- An extension adds just the days that were asked for.
- The host can always end the relay, and so can staff while the host is disabled.
- A language whose credit is withdrawn keeps the rest of its entry, and is known by the same players.

**When the server ends an overdue turn,** the turn is marked as having run out, and its passage is
left waiting only if nobody could take it. A turn that isn't overdue is left alone. That this happens
on time and succeeds, and picks the player whom the page suggests, are only tested.

**A player whom staff have just disabled is in no running relay's queue.** The clean-up as the server
starts removes disabled players, and nobody else. That staff's request does disable the account, that
it can't then sign up, and that a start runs the clean-up are only tested. So it's only tested that a
disabled player is never suggested.

**The matcher goes by what people entered.** A new language is saved with the parent that was given.
Saying that you know a language, or don't, changes that and nothing else on anyone's list. That a
later correction to a parent is saved is only tested.

**Only the desk, the story and a language's words can read someone else's passage.** The compiler
checks that, but doesn't follow a copy that those three have returned. None of them can change the
saved data, so nor can reading or searching the words. The words get a passage's word list at most,
and nothing if the reader may not see it. Apart from those, each save checks that a locked passage
isn't blank, and is proved never to refuse a request for that.

## What's only checked on every save, and tested
A language isn't given a name that's already listed. Only staff set someone else's name. Once a host
has been told that a stuck passage can be taken, that isn't forgotten until the next hand-over.

## What's only tested
- That other allowed requests are accepted, and that a draft is saved as it was typed. src/model.tests
  plays random steps on the server and on a plain model, and compares what's accepted and shown.
- That the suggested order reaches the most players. The search is complete for up to 12 who are
  waiting, and is compared with a plain search that far. Past 12, it's the best that was found.
- That no other reply gives a passage away, to the host, an admin or a visitor. The tests for leaks
  try every export. Three leave out ending the relay, and two handing on, which are meant to show it.
- That no request panics. A search sends generated requests from 128 seeds, which is about ten
  minutes of `stet test --thorough`. It can't withdraw an invitation, so a scene tests that.
- Reminders, what each mail says and that none quotes a passage, and noticing that a stuck passage
  has gained a player. The model counts reminders and that mail too.
- Which absences are refused, and that others learn no more of one than when its player is free.
- Accounts, races, lost replies, crashes and mail, and a relay of the largest size
  (test/full_relay.py).
- That matching a player, and a start's check for loops, cost only a few readings of the catalog,
  however deep it is.
- The order of a language's words, their count, the search and the pages, which src/words.tests
  compares with a plain model.
- Which names count as the same, which is tried with every character of Unicode, and how a word list's
  lines are read.
- The glosses. A word's reading and a line's phrases are compared with plain models, and each of
  Unicode's punctuation marks is tried around a word. Drawn passages check that no letter or mark is
  lost, and that just the unlisted words are pointed out.
- That word lists are whole and a language's name is in view, at five sizes of screen in Chromium.
- All the rest of the page, including the drift chart, the forms for a new parent, and who stays
  selected as a passage is handed over.

The app can't tell whether people are honest about what they know, whether two accounts are one
person, or whether two differently named entries are one language. Whoever runs the server can read
its files, passages included.

A language's words are gathered afresh for each request, and after each save while its page is open.
That took 30 ms for 1,000 lists of 100 lines, and under a second for 100 lists of the greatest length.
With 300 of those, a request ran out of memory. The Words section then shows an error, and the rest of
the page still works.

## Who can join
Anyone may join, so **a second account can get around secrecy and the limits.** Its owner can be
handed a passage that their first account may not see, as when a host takes the text back and hands
it to their other account. Each account also gets its own 20 relays a day, and nobody can delete one.

To require invitations, set `anyone_may_join` to false in share/joining.stet, and make a new release.
Give it ADMIN_EMAIL and ADMIN_PASSWORD if there's no admin yet. Staff and admins then invite people
at /people. Accounts that have already joined stay, and can be disabled there. test/full_relay.py
has its players join by themselves, so it only passes while anyone may.

## Where things are
- src/ is the server. Start at state.stet, which lists the rules, and access.stet, which says who may
  see and do what. kinship.stet, matching.stet and planner.stet are the matcher, and src/proofs/ has
  lemmas. deadlines.stet and stalls.stet have the work that happens by itself, and words.stet gathers
  a language's words.
- site/ is the page, which starts in site/src/app.stet. Glosses start in site/src/glossing.stet, and
  lexicon.stet reads each word. share/ has what both sides use.
- The .tests files are the tests, and src/club.tests has the players that they share.
- Admins give roles at /people, and can demote or disable each other. Staff can invite members and
  disable them.

The page uses Stet's look, tree_view, data_table, diff_view, combobox, dialog, menus, tabs and
toasts. The route is an ordered list of stops, the drift chart is a list of bars, and a player's
absences are ten lines at most, so none is a data_table. It leaves extra/sortable, since the order
is worked out and not dragged, and extra/panes, since the desk's two halves scroll with the page and
stack on a phone. A language's words have data_table's page buttons without its footer, which would
offer pages of other sizes than 100.

## Putting it online
Stet's pages are experimental. After a change to the saved types, run `stet accept`. A new release may test the saved data as it first starts. If a row breaks a rule, it says so in its log, changes nothing and doesn't start (`stet doc STORE-RULES.invariants`).

Back up before you first start the release that has deadlines, since earlier releases refuse its data. Deadlines go by the server's clock, and keep running while it's stopped.

For a hosting service, run `stet release --verify --target x86_64-linux-gnu` and then `stet deploy docker`, which adds a Dockerfile and out/backup. Ship everything in out/, and give it these settings. `stet doc DEPLOY BACKUPS` has the rest.
- HOST=0.0.0.0 serves other machines, and PORT is 8080 by default. HOSTS lists the names that people call it by, separated by commas, such as notes.example.com or a router's nas.lan or nas.fritz.box. The server refuses any other, apart from an address or a local name such as localhost.
- STET_BEHIND_PROXY=https says that a proxy in front of it handles TLS. With no proxy, as on a local network, set it to `none`. Passwords and cookies then travel unencrypted.
- DATA is the folder that it saves in, which has to be on a disk that lasts. After the first start, set DATA_THERE=1, so that it won't start empty if that disk is missing. Back it up with `out/backup --from FOLDER --to NEW_FOLDER`, and never with cp.
- ADMIN_EMAIL and ADMIN_PASSWORD add an admin. Use an address that's yours, since its mail can reset the password. If no admin can sign in, a new address adds another.
- SMTP is the mail relay's HOST:PORT, and SMTP_LOGIN is user:password@HOST if it needs a login. MAIL_FROM is the sender's address, and SITE_URL is where a mail's links lead.
