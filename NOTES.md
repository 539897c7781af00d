# Notes

## Open questions
None.

## Rules that always hold
Matching
1. Nobody is handed a passage in a language that shares an ancestor with one they know. A language
   counts as its own ancestor, so that covers the language itself, its parents and its daughters.
   Ancestry goes as deep as the catalog does. This applies at the moment of handing over. A later
   correction only warns the player and the host, either of whom can end that turn.
2. Everyone knows the languages that they invented.
3. A language has one parent at most, and is never its own parent, grandparent and so on.
4. The app suggests only a player who is waiting and eligible, and says so when there is none.
   Nobody is suggested or handed a passage while their account is disabled, or while they're away for
   that turn.

Turns

5. The text goes only to someone who signed up, and they write in a language that they invented.
6. Nobody has two turns in one relay.
7. One player holds the text at a time, and what they get is the newest passage that was passed on.
   A running relay always has its opening.
8. Only its author writes a passage or passes it on. Once it's passed on, it has a text, a meaning
   and a word list, and never changes.
9. A relay is ended only by its host, or by staff while its host is disabled. A host who is merely
   silent still has the only right to end it. After that, no turn is open, and nothing in it changes.

Secrets

10. Until the relay ends, a player sees only their own passage and the one they received. That goes
    for the host, staff and admins too.
11. Until then, nobody sees what someone else's passage means, not even the player who received it.
12. When it ends, everyone who is signed in sees every passage that was passed on, in order. A draft
    that wasn't passed on stays with its author for good, even if they ran out of time.
13. No mail quotes a passage.
14. Only a player sees or changes their absences. Others see that they're away for a turn, and the
    first day on which they could take the text.

Deadlines

15. A turn's deadline is its hand-over plus the relay's turn length at that moment. The opening has
    none, and nor has a turn that began while there was no length.
16. A deadline never moves earlier. Only the host extends it, while the turn is open and before it
    has come.
17. No turn runs out before its deadline, and nothing is saved or passed on from then on.
18. A passage is handed on by itself only as its holder runs out of time, and that keeps every rule
    that a hand-over by hand does.

A language's words

19. Each word and meaning on a language's page is a line of a word list in that very language, in the
    relay that's linked. None comes from a parent, a daughter, or its inventor's other languages.
20. A passage that someone may not see makes no difference to the words that they're shown, nor to
    their count, their order or what a search finds.
21. Reading or searching the words changes nothing, not even who is listed as knowing the language.

Names

22. No language is added or renamed so that its name is the same as another's. Names are compared
    without their case, spaces, hyphens, dashes or invisible characters, and every mark that looks
    like an apostrophe counts as one.

Glosses

23. A word that the list doesn't explain is pointed out, and gets no meaning.
24. Glosses never drop, add or reorder a letter or a mark of the passage.

## Who may do what
| Who | May see | May do |
|-|-|-|
| A visitor | The welcome page | Join, and sign in |
| Anyone signed in | The catalog, who knows which language, the words of passages that they may see, each relay's players and progress, and ended relays in full | Add languages, correct those they keep, withdraw their own credit, say which they know, list their own absences, sign up for a relay or leave its queue, and host one |
| The player who holds the text | The passage they received, with its word list and notes, and their own | Write their passage, pass it on, or give the turn up |
| The host | No more than any other player | Write the opening, set the turn length, extend a deadline, hand on a passage that nobody holds, take the text back from a player, remove someone from the queue, and end the relay |
| Staff and admins | No more of a relay than anyone else. Accounts, at /people | Correct any language or withdraw its credit, invite or disable people, and end a relay while its host is disabled. Admins give roles |

## Other rules that you'd notice
- Anyone may join, and nobody approves a sign-up.
- A search for a language compares names as rule 22 does, and ignores accents too. Names are shown as
  typed. Two of the same name that an earlier release saved both stay, and can be edited. Either can
  be renamed only to a name that's free.
- Adding a parent from "Evolved from" opens a form for it, which asks what it evolved from in turn.
  Its heading names the daughter, once that has a name. The form below keeps what was typed. A parent
  that was saved stays if that one is then canceled.
- A language's *keeper* is whoever added it. If its inventor joins later, they say that they know
  it, and the keeper credits them.
- Keepers are trusted to rename and re-parent their entries, though that changes who is eligible in
  every relay, and nobody is told.
- A language's inventor, or staff, may withdraw that it's their invention. It becomes an ordinary
  entry that they still keep and know, and can be credited again. That's refused if they've had a
  turn in it, even one that was dropped, or are waiting with it. Nobody waits in an ended relay.
- A language can be removed only if it's in no relay, is nobody's parent, and only its keeper knows it.
- An ended relay shows each language by its current name.
- The host writes the opening in a language that they invented, so the matching rule covers it too.
- The suggestion is the first player in the order that reaches the most waiting players. Where
  several orders do, whoever is hardest to match goes first, and then whoever has waited longest.
  With over 12 waiting, the order may leave out someone for whom there was a place. Someone who is
  away can't be first, but counts for the later places. The author may pick any other eligible player
  who isn't away.
- Both forms that hand a passage over start on the suggested player, and then only their user selects
  anyone. If that player leaves, becomes ineligible or is away, the form names them and selects
  nobody, even if they come back. A "Pass it on" dialog that opened with nobody to offer selects
  nobody either. The form for a locked passage first appears when someone can take it, and so starts
  on them.
- A line of a word list is divided at its first "=" that has space on both sides, or at an earlier
  tab that isn't just padding. With neither, it's divided at its first "=".
- Punctuation before or after a word doesn't hide it, and isn't pointed out with it. Any space divides
  two words, and so does a dash, "--" or a comma. An apostrophe never does. Symbols such as "˩" are
  letters, apart from < > | ~, and so is an apostrophe that Unicode calls one, such as the okina.
- A mark is glossed as a letter if the word list spells the word so, as in "!xa", "'sa" or "ka,mu".
  So an affix that's written alone, as "-an", gets its own meaning.
- A listed phrase is glossed as one where its words stand together on a line, with only spaces between
  or the very marks that it's listed with. It takes no affixes. The earliest phrase wins, and then the
  longest. If the list explains each of its words too, their glosses follow after " / ".
- An entry such as "tol-" is a prefix, or a stem if a suffix follows it and "tol" isn't listed as a
  word too. "na=" lists only a prefix. By itself, "tol" is pointed out. An entry such as "-an-" is a
  suffix. Two stems are joined only by a hyphen.
- A gloss of over 200 characters shows its first 200 and "…", even if it's made of several meanings.
  A word list shows each word and meaning whole, on any screen.
- A language's page opens with its name in view. On a narrow screen the catalog is below it, and marks
  that language's row without scrolling to it.
- An invented language's page has its words, and no other language's does. Each word has one row,
  with each of its meanings once, whole, and beside each the relays that used it, once each. Words or
  meanings are the same only if they're spelled exactly alike. With none, it says "No words yet."
- Those words come from all the passages that the reader may see: revealed ones, their own, drafts
  included, and those they were handed. So two readers can see different words.
- Meanings and relays are in order of *first use*, which goes by when the relay was started, and then
  by the line of the list. Rows are sorted by word, ignoring case and one leading hyphen of any shape,
  and a tie goes to the first use. Accents count, in Unicode's order, so "á" comes after "z".
- The words are shown 100 rows at a time. A search keeps the rows whose word or any meaning contains
  just what's typed, spaces and accents included, ignoring case. The heading still counts all rows.
- Words that a passage's word list leaves out are pointed out, but it can still be passed on.
- A passage is locked with no next player only if nobody is eligible, or all who are eligible are
  away. In that case the page says who is free first and when, and a tie goes to the longest wait.
  The passage waits until its author or the host hands it on.
- A turn length is 2 to 30 whole days, or none, which is the default. It's shown before sign-up. A
  deadline is shown on the route, the holder's desk and their home page in the reader's time zone, and
  in their mails in UTC.
- The host extends a deadline by 1 to 30 whole days at a time, as often as they like.
- The holder gets one reminder, 24 hours before each deadline. One that couldn't be sent at once is
  dropped if the deadline has come or moved, or the turn has ended. Otherwise, if the server was
  stopped at its time, it goes as the server starts.
- Within a minute of the deadline, or as a stopped server starts, the turn ends as if taken back, and
  the route says that its player ran out of time. The passage that they received goes to the
  suggested player, for a full turn. With no suggestion, it waits. From the deadline on, the turn
  can't be given up or taken back instead.
- A player lists up to ten current or future absences, which apply to every relay, and may overlap.
  Each has a first and a last day, both included, in UTC. One that ends before it begins, or is
  already over, is refused. A new absence doesn't end a turn that's already held.
- A player is *away for a turn* if an absence overlaps the time from now until the deadline that it
  would have, or with no turn length, the present moment. They keep their place in the queue. They're
  *free from* the first day on which that isn't so, which skips a gap that's too short for a turn.
  By changing the turn length, a host can work out when an absence begins, up to 30 days ahead.
- Someone whose turn is given up, taken back or runs out can't rejoin that relay, since they've seen
  its story. They can still read the passage that they received, and their own draft.
- Disabling someone takes them out of every running relay's queue, and so does each start of the
  server. Enabling them doesn't put them back, but they may sign up again. A turn that they hold
  stays until it's taken back or runs out.
- Ending a relay cuts short a turn that's still open, and cancels its deadline and reminder.
- Deadlines are kept, and the text moves on, even while the host is disabled. Nobody is mailed while
  they're disabled.
- Mail goes to a player who is handed the text or given more time, to the host when a player leaves
  it with nobody, to the late player and the host when a turn runs out, and to everyone in a relay
  when it ends.
- When a locked passage that nobody could take gains someone who can, the host is mailed within an
  hour, whatever the reason, and even if it was their own doing. That happens at most once between
  hand-overs. The mail is dropped if the passage is handed on, or the relay ends, before it's sent.
  There's none for a passage that was stuck and gained a player before the release that has deadlines.
- The drift chart counts the different words of the opening's meaning that a later meaning has,
  leaving out small English words such as "the".
- An account may start 20 relays in any 24 hours, whether or not they've ended. A start stops
  counting exactly 24 hours later. A refusal gives the limit.
- Other limits: 60 players waiting in a relay, 10 running relays for a host, and 5,000 characters in a
  text or its meaning, or 20,000 in a word list or notes. A player who keeps 200 languages can't add
  another, and one who knows 300 can't list another, unless it's their own new invention.
