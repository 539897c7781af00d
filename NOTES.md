# Notes

## Rules that always hold
Matching

1. Nobody is handed a passage in a language that shares an ancestor with one they know. A language
   counts as its own ancestor, and ancestry goes as deep as the catalog does. This applies at the
   moment of handing over. A later correction only warns the player and the host, either of whom can
   end that turn.
2. Everyone knows the languages that they invented.
3. A language has one parent at most, and never descends from itself.
4. The app suggests only a player who is waiting and eligible, and says so when there is none. Nobody
   is suggested or handed a passage while their account is disabled.
5. Nor is anyone who is *away for the turn*, though they keep their place in the queue. That means that
   an absence of theirs overlaps the time from now until the deadline that the turn would have, or with
   no turn length, the present moment. Only they see or change their absences. Others see that they're
   away, and the day that they're *free from*, which is the first on which they wouldn't be.

Turns

6. The text goes only to someone who signed up, and nobody has two turns in one relay, even if the
   first was cut short. Each player, the host included, writes in a language that they invented.
7. One player holds the text at a time, and what they get is the newest passage that was passed on.
   A running relay always has its opening.
8. Only its author writes a passage or passes it on. Once it's passed on, it has a text, a meaning
   and a word list, and never changes.
9. A relay is ended only by its host, or by staff while its host is disabled. After that, no turn is
   open, no deadline or reminder comes, and nothing in it changes.

Secrets

10. Until the relay ends, a player sees only their own passage and the one they received, and never
    what someone else's means. That goes for the host, staff and admins too.
11. When it ends, everyone who is signed in sees every passage that was passed on, in order. A draft
    that wasn't passed on stays with its author for good.
12. No mail quotes a passage.

Deadlines

13. A turn's deadline is its hand-over plus the relay's turn length at that moment. The opening has
    none, and nor has a turn that began while there was no length.
14. A deadline never moves earlier. Only the host extends it, while the turn is open and before it
    has come.
15. No turn runs out before its deadline. From then on, it can't be saved, passed on, given up or
    taken back.
16. A passage is handed on by itself only as its holder runs out of time, and that keeps every rule
    that a hand-over by hand does.

Languages and their words

17. No language is added or renamed so that its name is the same as another's. Names are shown as
    typed, but are compared without their case, spaces, hyphens, dashes or invisible characters, and
    every mark that looks like an apostrophe counts as one. A search of the catalog ignores accents too.
    If an earlier release saved two of one name, both stay and can be edited.
18. Each word and meaning on a language's page is a line of a word list in that very language, in the
    relay that's linked. The lists are those of all the passages that the reader may see, their own
    drafts included. No other makes any difference to the words, their count, their order or a search.
19. Reading or searching the words changes nothing, not even who is listed as knowing the language.
20. Glosses never drop, add or reorder a letter or a mark of the passage. A word that the list doesn't
    explain gets no meaning and is pointed out, though its passage can still be passed on.

## Other rules that you'd notice
### Who may do what
| Who | May see | May do |
|-|-|-|
| A visitor | The welcome page | Join, and sign in |
| Anyone signed in | The catalog, who knows which language, and each relay's players and progress | Add languages, say which they know, list their absences, sign up for a relay or leave its queue, and host one |
| A language's *keeper*, who added it | No more than anyone else | Correct or remove it, and credit its inventor, who must first say that they know it, and then keeps it |
| A player who has had the text | The passage they received, with its word list and notes, and their own, even once their turn is over | Write their passage, pass it on or give the turn up, and hand it on if it's locked and nobody holds it |
| The host | No more than any other player | Write the opening, set the turn length, extend a deadline, hand on a passage that nobody holds, take the text back, remove someone from the queue, and end the relay |
| Staff and admins | No more of a relay than anyone else | Whatever a keeper may, for any language, and end a relay while its host is disabled |

### The catalog
- Renaming a language or changing its parent takes effect in every relay, ended ones included, and
  nobody is told.
- Adding a parent from "Evolved from" opens a form for it, which asks what it evolved from in turn.
  Its heading names the daughter, once that has a name. The form below keeps what was typed. A parent
  that was saved stays if that one is then canceled.
- A language's inventor, or staff, may withdraw that it's their invention. It becomes an ordinary
  entry that they still keep and know, and can be credited again. That's refused if they've had a
  turn in it, even one that was dropped, or are waiting with it in a running relay.
- A language can be removed only if it's in no relay, is nobody's parent, and only its keeper knows it.
- A language's page opens with its name in view. On a narrow screen the catalog is below it, and marks
  that language's row without scrolling to it.

### Choosing the next player
- The suggestion is the first player in the order that reaches the most waiting players. Where
  several orders do, whoever is hardest to match goes first, and then whoever has waited longest.
  Someone who is away counts for the later places. The author may pick anyone else who can take it.
- Both forms that hand a passage over start on the suggested player, and then only their user selects
  anyone. If that player leaves, becomes ineligible or is away, the form names them and selects
  nobody, even if they come back. A "Pass it on" dialog that opened with nobody to offer selects
  nobody either. The form for a locked passage first appears when someone can take it, and so starts
  on them.
- A passage is locked with no next player only if nobody can take it, and then waits to be handed on.
  If all who are eligible are away, the page says who is free first and when, and a tie goes to the
  longest wait.
- A player lists up to ten current or future absences, which apply to every relay, and may overlap.
  Each has a first and a last day, both included, in UTC. One that ends before it begins, or is
  already over, is refused. A new one doesn't end a turn that's already held. By changing the turn
  length, a host can work out when an absence begins, up to 30 days ahead.
- Disabling someone takes them out of every running relay's queue, and so does each start of the
  server. Enabling them doesn't put them back, but they may sign up again. A turn that they hold
  stays until it's taken back or runs out.

### Deadlines and mail
- A turn length is 2 to 30 whole days, or none, which is the default. It's shown before sign-up. The
  host extends a deadline by 1 to 30 whole days at a time, as often as they like. A deadline is shown
  on the route, the holder's desk and their home page in the reader's time zone, and in mail in UTC.
- The holder gets one reminder, 24 hours before each deadline. One that couldn't be sent at once is
  dropped if the deadline has come or moved, or the turn has ended. Otherwise, if the server was
  stopped at its time, it goes as the server starts.
- Within a minute of the deadline, or as a stopped server starts, the turn ends as if taken back, and
  the route says that its player ran out of time. The passage that they received goes to the
  suggested player for a full turn, even if the host is disabled. With no suggestion, it waits.
- Mail goes to a player who is handed the text or given more time, to the host when a player leaves
  it with nobody, to the late player and the host when a turn runs out, and to everyone in a relay
  when it ends. Nobody is mailed while they're disabled.
- When a locked passage that nobody could take gains someone who can, the host is mailed within an
  hour, whatever the reason, and even if it was their own doing. That happens at most once between
  hand-overs. The mail is dropped if the passage is handed on, or the relay ends, before it's sent.

### Word lists and glosses
- A line of a word list is divided at its first "=" that has space on both sides, or at an earlier
  tab that isn't just padding. With neither, it's divided at its first "=".
- Punctuation before or after a word doesn't hide it, and isn't pointed out with it. Any space divides
  two words, and so does a dash, "--" or a comma, but never an apostrophe. Symbols such as "˩" are
  letters, apart from < > | ~, and so is an apostrophe that Unicode calls one, such as the okina. Any
  other mark is a letter where the list spells the word with it, as in "!xa", "'sa", "ka,mu" or an
  "-an" that's written alone.
- A listed phrase is glossed as one where its words stand together on a line, with only spaces between
  or the very marks that it's listed with. It takes no affixes. The earliest phrase wins, and then the
  longest. If the list explains each of its words too, their glosses follow after " / ".
- "tol-" is only a prefix if "tol" is listed as a word too, and it never explains "tol" by itself.
  "-an-" is a suffix. Two stems are joined only by a hyphen.
- A gloss of over 200 characters shows its first 200 and "…", even if it's made of several meanings.
  A word list shows each word and meaning whole, on any screen.

### A language's words, and the story
- Only an invented language's page has words, and with none, it says "No words yet." Each word has one
  row, with each of its meanings once, and beside each the relays that used it, once each. Words or
  meanings are the same only if they're spelled exactly alike.
- Meanings and relays are in order of *first use*, which goes by when the relay was started, and then
  by the line of the list. Rows are sorted by word, ignoring case and one leading hyphen of any shape,
  and a tie goes to the first use. Accents count, in Unicode's order, so "á" comes after "z".
- The words are shown 100 rows at a time. A search keeps the rows whose word or any meaning contains
  just what's typed, ignoring case. The heading counts all rows, whatever the search.
- The drift chart counts the different words of the opening's meaning that a later meaning has,
  leaving out small English words such as "the".

### Limits
- An account may start 20 relays in any 24 hours, whether or not they've ended. A start stops
  counting exactly 24 hours later. A refusal gives the limit.
- At most 60 players wait in a relay, and a host has at most 10 running relays. A text or its meaning
  has up to 5,000 characters, and a word list or notes up to 20,000.
- A player who keeps 200 languages can't add another, and one who knows 300 can't list another, unless
  it's their own new invention.
