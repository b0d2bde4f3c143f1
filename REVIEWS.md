# Reviews

## 2027-01-08, at 180ea89

**No bug found.**

### What was tried, on the built server

- Random games of eight villages, against a separate model of `rules`, with seasons of 1, 3, 14 and 100 descents and 201 kills. About 12,000 orders and 78,000 forecasts, from the coming descent to `+12`, all matched. So did `try`, the tellings, `status`, `villages` and `seasons`.
- Odd input: bad and huge leads and plots, tabs, bytes that aren't UTF-8, lines of 512 and 513 bytes, an order cut off by a hang-up, odd passwords and their near misses, and options at their edges.
- Thirty connections racing for one name, one field, one village's labor and one address's allowance. A class of 60 founding and logging in at once.
- Saved files that were cut short, corrupted, removed, linked or replaced while in use, a second server on the same folder, writes that fail for a while, and a game from before seasons. It either kept every confirmed order or reported an error.
- 10,000 villages with all the land claimed: the commands that were timed took 2 ms at most, and a forecast 24 ms while 20 visitors flooded it with `villages`.
- In real time: desertion after 1,000 descents, two minutes on half a line, and 30 for a silent visitor.

### For the owner to decide

README.md, NOTES.md or `rules` allows each of these, but each could hurt a player.

1. **One person can take all the land as each season opens.** Villages are never removed, and each gets a free field again. One connection logged in to 156 villages and claimed every field in 1.7 s, before the telling had ended. A rival's `claim H9` was refused. At five foundings a day, one address has that many in 32 days. Should an address's free fields be limited too?
2. **One village can fill the server.** With `STET_MEMORY=64M`, 128 connections from one address logged in as ash. One more got in, and later ones were told `Goodbye: the server is full.` Signed-in connections are never dropped for silence. The library's docs say that an Internet address gets only half of the room, but one on a private network, as in a classroom, gets it all. Should a village's connections be limited?
3. **`forecast +N` doesn't say when it has looked past a season's end.** With `--season 1`, after `claim L6`, `forecast +1` shows the die on L6 and `Harvest: nothing for anyone.` That's what will happen, but the ticket asks for today's fields, and the only hint is `Season 1 has 1 descent left.` This is NOTES.md's open question. Should the reply say why?
4. **A chute that can never work still costs 2 labor.** `dig A1 west` and `dig F1 north` point off the map, and `dig F16 east` is in the valley, where the die stops. Each is accepted, though a useless bank at the entry is refused. Should these be refused too?
5. **A burst of orders loses news without saying so.** When 156 villages each gave an order at once, a player with a healthy connection heard 116, 134 and 145 of them in three tries. Only the latest 100 events are kept. All 156 orders were confirmed. Should the player be told that some news was missed?

### What's called proved

README.md called "Looking saves nothing" proved, and said that the proofs begin once a line is parsed. In a copy where `forecast +N` gave the order `bank A9` and `try` gave its orders for real, `stet prove` still proved all 99 claims. The committed program does neither, and has tests of both. README.md now lists this as only tested.

## 2027-01-08, second review, at 46bd07d

**No bug found.** This review looked where the one above didn't.

### What was tried, on the built server

- 200 descents that 50 villages made as tangled as they could, against a separate model. They had up to 50 landings, with 1,020 tips to the north, 582 repeat landings on a field and 248 passes through a bank. Each forecast's faces and harvest, each telling and the works left standing all matched.
- Other kinds of client: commands in capitals, typing a character at a time through the news, half a line as a descent begins, closing one side early, and reading nothing for two minutes. IPv6, IPv4-mapped addresses and an HTTP request.
- Many addresses: 600 founding and logging in at once, 2,000 that each kept their own count, and 40 racing for the last 10 of the 10,000 places. A season's end with 10,000 villages on a full server, with 16 to 64 MB, among clients that read nothing.
- Crowds and floods: 9,936 connections all heard the descents. While 50 connections flooded blank lines, forecasts, refused orders, `try`, logins or foundings, another player's order took 12 ms at most, and the die kept time.
- 40 shutdowns during orders and foundings, which each saved just what was confirmed, and a server frozen for 15 s.
- A game of 40 villages played on the last build without seasons, and opened 150 times with a kill in the first 30 ms. Nothing was lost. The older server then refused it, and left it whole.

### For the owner to decide

Each was seen, and could hurt a player. The five above are still open.

6. **A rival who shares your address can keep you from logging in.** While one client kept sending wrong passwords for a village, its owner's right one was refused 28 times in 30 over a minute, though they had just logged in from there. Names are public, so in a classroom anyone can do this to the leader. NOTES.md allows it. Is that acceptable where an address is shared?
7. **More villages mean more labor.** One connection founded its five villages and spent 40 labor before one descent, where a rival has 8. Each further day adds 40 for every descent, and any village's works can steer the die to one of them. README.md warns only of the free fields. Should an address's labor be limited too?
8. **A mistyped first line says `Try: help`, and then hangs up.** `hlep` or `?` gets `No: that isn't a command. Try: help`, and the connection closes with no goodbye. So does a correct `help` that follows a byte-order mark or telnet's option bytes, so a client that sends those first can't play. NOTES.md allows it. Should the reply say that it's closing, and why?
9. **After a locked login, orders go to the earlier village.** Signed in as ash, a player sent `login elm tumbling-barn` and `claim H9` together while elm's login was locked. The login was refused, and H9 became ash's free field. Neither the receipt nor `status` names the village. Should a refused login sign the connection out?
10. **One odd spelling gets a village's name accepted as its password.** `found kirkwall` with the password `Kirkwall`, whose K is the Kelvin sign (U+212A), succeeds, and the plain `login kirkwall Kirkwall` then opens it. NOTES.md refuses the name as a password, but this one is the name only after Unicode normalization, and a player would have to choose that character. Is it worth refusing?

With `STET_MEMORY=16M`, 10,000 villages and a server full of clients that read nothing, right passwords were refused as `too many tries`, for want of memory. The server warns at its start that such a limit is small, and 36M was enough.
