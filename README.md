# The Mountain Die

The Mountain Die is a territory game for people who share a server and type to it a line at a time. Every three minutes, a die the size of a barn tips its way down a mountain, and each field that it touches yields as much grain as the face pressed into it. Each player runs a village. You dig chutes and raise banks to bring the die over your fields with the six down, and spend the grain on more land. Whoever harvests most in a season wins it, and the next begins on clear land.

## Starting a server

    stet build
    tmp/main --listen 127.0.0.1:7777

That address serves only your own machine. To let others play, listen on `0.0.0.0:7777`. Passwords are stored as hashes, but they travel unencrypted.

- `--data games/ours` names the folder that the game is saved in, which is otherwise `data`.
- `--every 30s` changes the time between descents from three minutes.
- `--season 20` changes the descents in a season from 100, and takes 1 to 10,000. A season that's under way keeps the length that it began with.
- `--foundings 30` changes how many villages one address may found in any 24 hours from 5, as for a classroom, and takes 1 to 1,000. A refused founding doesn't count. Whatever the number is, an address gets 60 tries in an hour.

## Playing

Connect with any line-by-line client, such as `nc 127.0.0.1 7777`. Here is a first turn in a new game, before its first descent. You type what follows each `> `, and only your countdowns will differ.

```
THE MOUNTAIN DIE
A die the size of a barn waits on the ridge.
Bring it over your fields, six side down.
Begin with one of:  help  |  found NAME PASSWORD  |  login NAME PASSWORD

> found ash tumbling-barn
You founded ash.
You have 0 grain and 8 labor, and have harvested 0 this season and 0 in all.
Your fields: none yet. The first is free, as in: claim F8
The die rolls in 2:59.
Season 1 has 100 descents left.

> claim H9
You claimed H9, for free.
The lookout expects 0 grain for you.

> try dig F2 east, dig G5 east
Suppose you dug F2 east, dug G5 east, for 4 labor.
Descent 1 starts above column F, with 6 down, 2 to the south and 3 to the east.
      A    B    C    D    E    F    G    H    I    J    K    L    M
 1 |  .    .    .    .    .   @2    .    .    .    .    .    .    .  |
 2 |  .    .    .    .    .   @1>  @3    .    .    .    .    .    .  |
 3 |  .    .    .    .    .    .   @5    .    .    .    .    .    .  |
 4 |  .    .    .    .    .    .   @4    .    .    .    .    .    .  |
 5 |  .    .    .    .    .    .   @2>  @6    .    .    .    .    .  |
 6 |  .    .    .    .    .    .    .   @3    .    .    .    .    .  |
 7 |  .    .    .    .    .    .    .   @1    .    .    .    .    .  |
 8 |  .    .    .    .    .    .    .   @4    .    .    .    .    .  |
 9 |  .    .    .    .    .    .    .   @6*   .    .    .    .    .  |
10 |  .    .    .    .    .    .   @2   @3    .    .    .    .    .  |
11 |  .    .    .    .    .    .   @1    .    .    .    .    .    .  |
12 |  .    .    .    .    .    .   @5    .    .    .    .    .    .  |
13 |  .    .    .    .    .    .   @6    .    .    .    .    .    .  |
14 |  .    .    .    .    .    .   @2    .    .    .    .    .    .  |
15 |  .    .    .    .    .   @4   @1    .    .    .    .    .    .  |
16 |  .    .    .    .    .   @5    .    .    .    .    .    .    .  |
@6 face down  * your field  a-z a rival's  ? deserted  < > v ^ chute  # bank
Harvest: ash 6 (H9 6).
The die rolls in 2:58.
Season 1 has 100 descents left.

> dig F2 east, dig G5 east
You dug F2 east, dug G5 east, for 4 labor.
The lookout expects 6 grain for you.
```

The die was going to miss your field at H9. `try` showed, at no cost, that two chutes would bring it there with the 6 down, and the last command dug them. Where you turn the die matters: `try dig F2 east, dig G2 east` would have brought it there with a 2.

You have 8 labor for each descent, and it pays to keep some back, since a rival can turn the die above you. `forecast` shows the coming descent, `help` lists the commands, and `rules` says exactly how the die rolls and what land costs. Come back later with `login ash tumbling-barn`. A `login` or a `found` that doesn't succeed signs that connection out, so the orders after it are refused.

### Looking further ahead

The die first enters at column F, and then five columns further east each time, wrapping around. A field is bought for many descents, so look further ahead first. `forecast +1` shows the descent after the coming one, and so on up to `forecast +12`, which with `forecast` covers every entry column. It's free, and you can use it without a village.

The lookout supposes that nobody gives an order: each descent in between crushes the works that it meets and leaves the die as it comes to rest. If the season ends in between, the map shows clear land, and nobody harvests.

### Seasons

`status`, `forecast` and `try` say how many descents the season has left, counting the coming one. The last rolls and pays as any other. In that same instant:

- Whoever harvested most in the season wins it, however much they spent. Villages that tie each win. If nobody harvested, nobody wins.
- All fields, works and grain are gone. Everyone has 8 labor, and a first field is free again.
- The next season begins, so an order given during the telling belongs to it.

Villages keep their names, passwords, wins and harvests in all, and stay signed in. The die, its entry column, the descents' numbers and timing, and the count toward desertion all carry on.

`villages` ranks by this season's harvest, and shows wins. `seasons` gives the results of the latest ten seasons that had a winner. `status` gives your place in the latest finished season in which you harvested, which is 1 more than the number of villages that harvested more.

A game that was saved before there were seasons opens in season 1, with all that it had and a whole season's descents left. Its harvests so far count toward that season. The older server can't open it after that.

### Reading what the server sends

Each reply ends with an empty line. The reply to `rules` also has empty lines inside it, so a script that takes the first empty line for the end of that reply will be out of step from then on.

A refusal begins with `No:`, and a fault in the server with `Error:`. Lines that begin with `* ` are news: rivals' orders, and each descent, tip by tip. If you fall over 100 events behind, a line says where you missed some. A mistyped first command or a wrong login ends the connection, with a line that begins `Goodbye:`.

## Limits

- An address isn't a person. The allowance can't stop someone who has several addresses, or who comes back each day, and a restart resets the counts.
- Each extra village brings one person 8 more labor, and a free field every season. With enough villages, they can take all the land.
- People who share an address share its allowance, as they do behind one router or proxy, or in one IPv6 /48.
- Someone who shares your address can keep your logins from there locked, by sending wrong passwords for your village.
- On a private network, one address can fill the server.
- A telnet client has to send plain lines, with no option bytes.

## What's proved

The die (src/die.stet, src/steering.stet and `is_descent` in src/mountain.stet):

- Opposite sides add up to seven, and each face follows from the one before by a tip to a neighboring plot.
- It enters at column F, and five columns further east each time. Whatever is built, it reaches the valley.
- Each turn is the one that `rules` calls for, from slope, momentum and the works still standing. A chute sends it its way if it can make that tip and no bank is there. It lands on a bank only on the plot where it enters, or if it has nowhere else to go.
- It crushes the works on the plots that it lands on or strikes, and no others.
- Each field that it touches pays once in a descent, with the first face pressed into it.

Every change that the server saves, including any that's added later (`State.rules` and src/changes.stet):

- Only a descent moves the die or its entry column. So the path and faces in a forecast hold until the works change.
- A descent never comes before it's due, and is just what the lookout would have forecast. Each village harvests exactly what its fields yield.
- Grain and score come only from a descent. So does labor, apart from a new village's first 8, and each descent brings it back to 8.
- Between descents, works, fields, grain and labor change only by one village's orders, at their listed price, or by a founding that touches nobody else. Neither moves the next descent, and nothing puts it off.
- A village that's still playing never loses a field before the season ends, and no change brings its desertion forward. No village is removed, or has its password changed.
- Once a season's last descent is set, it never moves. That descent ends the season, in the same change, and nothing else does or clears the land or the grain.
- The winners are just the villages that harvested most in the season, counting its last descent, and none if nobody harvested. Each gains one win, and only they have place 1.
- Results, wins and places change only at a season's end. A result that has a winner goes at the head of the latest ten, and the earlier ones stay as they were.
- Every village starts the next season with no grain, field or score and with 8 labor, on a mountain with no works. It keeps its harvest in all.

Orders, foundings and the timekeeper, which is the server's task that lets the die go (src/plan.stet, src/state.stet and src/timekeeper.stet):

- Orders are accepted just when each is allowed and the village can pay for them all. Each is then carried out at its listed price, and no other plot changes.
- The village pays that total, and nobody else pays. It's then still playing, and not deserted, for 1,000 descents.
- No village pays for a bank on the plot where the next descent enters, or for a chute that's in the valley or points off the map.
- An order never changes what stands on the field of a rival who's still playing.
- The saved game accepts any free name, up to 10,000 villages. Founding a village changes no other, and doesn't touch the mountain.
- When the timekeeper finds a descent due, the die rolls once, and the next is set for an interval later. A descent is brought forward only if it's more than an interval away.
- Each season gets the length that the timekeeper is running with when it begins.
- The server saves nothing but orders, foundings and the timekeeper's changes (src/main.stet).

Looking further ahead (src/foresight.stet):

- If nobody gives an order, later descents leave the die, its entry column, the fields and the works just as the lookout foresaw them, however many seasons end on the way. This holds once the season's length is saved, which a server does as it starts.
- Looking is free and changes nothing, but that is only tested. So is the map that's drawn from what the lookout foresaw.

Signing in (src/talk.stet, src/sign_in.stet and src/main.stet):

- A connection gives orders only for a village that it has founded or logged in to, and a login succeeds only if the password check in Stet's library does.
- Answering a line that asks to sign in leaves the connection with no village but one that this line opened. No other line signs it out, and an order counts only for the village that it then has. Telling which lines ask, and reading the name in them, is only tested.
- A founding is saved only if, by the library's counts, the address has a try and a founding left. Once saved, it's counted.
- A new village keeps the library's hash of the password that was given.
- Only a login's check asks a village for its password's hash, which is private to src/village.stet.

The news (src/news.stet):

- Each batch that's made for a client has the news of every event that it covers, apart from the village's own doings, or says that some was missed. Its order, where that line stands, and sending it are only tested.
- A client who's behind is caught up one descent at a time.

### Where the proofs stop

- They assume that the library's store works, and that the saved game began as a new one. Opening one from before seasons is only tested (test/old_game.sh).
- They cover calls that return. Only the die's route is proved never to panic. A change that panics saves nothing.
- The claims share the grid and its heights with the code, and the subtraction that gives a village's harvest this season.
- They say what an order, a founding or a descent does. They don't say that a typed command, or an option such as `--season`, leads to the right one.
- They don't cover the words of a reply or of the news. The claim on the news shares with the code which events are a village's own.

## What's only tested

- That the orders carried out are the ones that were typed, and that the options take effect.
- That `forecast`, `forecast +N`, `try` and refused orders cost nothing and change nothing, and that looking makes no news.
- Parsing, and what the maps, receipts, status, ranking, results and news say, including the descents that are left. Generated games on the server hold the status and the news to the receipts and the forecast's map.
- That `forecast +N` draws the mountain that was foreseen for that descent. Generated games hold each of the 12 to the descent that then comes.
- That replies and news come in the order of events, and that the lookout's last word before a descent is what it pays.
- That missed news is announced once at each gap, and nowhere else.
- That a reply says when it signs a connection out or hangs up, and that a byte-order mark at the start is ignored.
- That a password opens its own village and no other, and that nothing a rival is sent depends on it. How long a reply takes isn't compared.
- That a village's name can't be made its password.
- The limits on passwords, lines, silence and tries at founding, and what a locked login is told.
- That each address gets just its allowance in any 24 hours, however many connections ask at once, and that refused foundings don't count.
- That a full server has the memory for everyone that it let in (test/full_house.sh).
- That the timekeeper comes on time, also after downtime.
- That players who act at once can't get the same name, field or labor, and that an order which races the die counts for just one descent.
- That a crash or a bad disk doesn't lose a confirmed order, pay a harvest twice or end a season twice.
- Places after the first, and that tied winners are in order of name.
- That a season ends with 10,000 villages. slow/ten_thousand.sh tries that on the built server, outside the gate.
