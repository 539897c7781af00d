# Invented Language Relay

A web app for people who invent languages. A host writes a story in theirs. Each player deciphers the
last one's passage from its word list, translates it into their own, and passes it on. The app
suggests who goes next, so that nobody gets a relative of a language they know, and looks ahead so
that as few as possible are stranded. When the host ends the relay, everyone sees how the story
drifted.

    stet run --watch    # serves it at http://127.0.0.1:8081, and prints the mail that it would send
    stet test           # checks the code and runs its tests, which need Node 22.15 and Chromium
    stet prove          # proves the claims
    stet release        # writes a release of the server, with the page in it, to out/

It starts with no settings and no data. Anyone can join, with a code that's mailed to them. To try a
built server on your own machine, set SMTP=log, and it prints that code. NOTES.md has the rules and
the open questions.

## What's proved
These hold for every mutation, including any that's added later, and are also checked on every save.
- At the moment that someone is handed a passage, its language shares no ancestor with any that
  they're listed as knowing, at any depth of the catalog. Only they can add to that list.
- A turn goes only to a player who signed themselves up with a language of their own, and follows a
  passage that was passed on. Nobody has two turns in one relay.
- Only its author writes a passage or passes it on, and it never changes after that.
- Only the host ends a relay, and its turns, queue and passages never change after that.

These hold for the queries.
- For a given language, the suggested player is waiting and eligible, and there's no suggestion only
  if nobody is. Finding the language of the newest passage is only tested.
- A player's desk has nothing of any passage but their own and the one they received, and nothing of
  what anyone else's means.
- The story is empty until the relay has ended, and never has someone else's unfinished draft.

The compiler checks that only the desk and the story can look inside someone else's passage.

## What's checked on every save, and tested
One player holds the text at a time, and the chain never forks. Inventors know their own languages.
No language descends from itself, or is removed while it's in use. Only its keeper or staff change it.

## What's only tested
- That a fair request is accepted, and saves what was typed.
- That the suggested order reaches the most players. The search is complete for up to 12 who are
  waiting, and is compared with trying every order for up to 8. Past 12, it's the best that was found.
- That no other reply gives a passage away, to the host, an admin or a visitor.
- Races, lost replies, crashes and mail, and a relay of the largest size (test/full_relay.py).
- All of the page, including the glosses and the drift chart.

The app can't tell whether people are honest about what they know, or whether two differently named
entries are one language. Whoever runs the server can read its files, passages included.

## Where things are
- src/ is the server. Start at state.stet, which lists the rules, and access.stet, which says who may
  see and do what. kinship.stet, matching.stet and planner.stet are the matcher.
- site/ is the page, which starts in site/src/app.stet. share/ has what both sides use.
- The .tests files are the tests, and src/club.tests has the players that they share.
- Admins give roles at /people, and can demote or disable each other. Staff can invite members and
  disable them.

The page uses Stet's look, tree_view, data_table, diff_view, combobox, dialog, menus, tabs and toasts.
The route is an ordered list of stops and the drift chart is a list of bars, so neither is a
data_table. It leaves extra/sortable, since the order is worked out and not dragged, and extra/panes,
since the desk's two halves scroll with the page and stack on a phone.

## Putting it online
Stet's pages are experimental. After a change to the saved types, run `stet accept`.

For a hosting service, run `stet release --verify --target x86_64-linux-gnu` and then `stet deploy docker`, which adds a Dockerfile and out/backup. Ship everything in out/, and give it these settings. `stet doc DEPLOY BACKUPS` has the rest.
- HOST=0.0.0.0 serves other machines, and PORT is 8080 by default. HOSTS lists the names that people call it by, separated by commas, such as notes.example.com or a router's nas.lan or nas.fritz.box. The server refuses any other, apart from an address or a local name such as localhost.
- STET_BEHIND_PROXY=https says that a proxy in front of it handles TLS. With no proxy, as on a local network, set it to `none`. Passwords and cookies then travel unencrypted.
- DATA is the folder that it saves in, which has to be on a disk that lasts. After the first start, set DATA_THERE=1, so that it won't start empty if that disk is missing. Back it up with `out/backup --from FOLDER --to NEW_FOLDER`, and never with cp.
- ADMIN_EMAIL and ADMIN_PASSWORD add an admin. Use an address that's yours, since its mail can reset the password. If no admin can sign in, a new address adds another.
- SMTP is the mail relay's HOST:PORT, and SMTP_LOGIN is user:password@HOST if it needs a login. MAIL_FROM is the sender's address, and SITE_URL is where a mail's links lead.
