# The Mountain Die

The Mountain Die is a territory game for people who share a server and type to it a line at a time. Every three minutes, a die the size of a barn tips its way down a mountain, and each field that it touches yields as much grain as the face pressed into it. Each player runs a village. You dig chutes and raise banks to bring the die over your fields with the six down, and spend the grain on more land. Whoever harvests most in a season wins it, and the next begins on clear land.

## Starting a server

    stet build
    tmp/main --listen 127.0.0.1:7777

That address serves only your own machine. To let others play, listen on `0.0.0.0:7777`. Passwords are stored as hashes, but they travel unencrypted.

- `--data games/ours` names the folder that the game is saved in, which is otherwise `data`.
- `--every 30s` changes the time between descents from three minutes.
- `--season 20` changes the descents in a season from 100, and takes 1 to 10,000. A season that's under way keeps the length that it began with.
- `--foundings 30` changes how many villages one address may found in any 24 hours from 5, as for a classroom, and takes 1 to 1,000. A refused founding doesn't count. Whatever the number is, an address gets 60 tries in an hour.

## Playing

Connect with any line-by-line client, such as `nc 127.0.0.1 7777`. Here is a first turn in a new game, before its first descent. You type what follows each `> `, and only your countdowns will differ.

```
THE MOUNTAIN DIE
A die the size of a barn waits on the ridge.
Bring it over your fields, six side down.
Begin with one of:  help  |  found NAME PASSWORD  |  login NAME PASSWORD

> found ash tumbling-barn
You founded ash.
You have 0 grain and 8 labor, and have harvested 0 this season and 0 in all.
Your fields: none yet. The first is free, as in: claim F8
The die rolls in 2:59.
Season 1 has 100 descents left.

> claim H9
You claimed H9, for free.
The lookout expects 0 grain for you.

> try dig F2 east, dig G5 east
Suppose you dug F2 east, dug G5 east, for 4 labor.
Descent 1 starts above column F, with 6 down, 2 to the south and 3 to the east.
      A    B    C    D    E    F    G    H    I    J    K    L    M
 1 |  .    .    .    .    .   @2    .    .    .    .    .    .    .  |
 2 |  .    .    .    .    .   @1>  @3    .    .    .    .    .    .  |
 3 |  .    .    .    .    .    .   @5    .    .    .    .    .    .  |
 4 |  .    .    .    .    .    .   @4    .    .    .    .    .    .  |
 5 |  .    .    .    .    .    .   @2>  @6    .    .    .    .    .  |
 6 |  .    .    .    .    .    .    .   @3    .    .    .    .    .  |
 7 |  .    .    .    .    .    .    .   @1    .    .    .    .    .  |
 8 |  .    .    .    .    .    .    .   @4    .    .    .    .    .  |
 9 |  .    .    .    .    .    .    .   @6*   .    .    .    .    .  |
10 |  .    .    .    .    .    .   @2   @3    .    .    .    .    .  |
11 |  .    .    .    .    .    .   @1    .    .    .    .    .    .  |
12 |  .    .    .    .    .    .   @5    .    .    .    .    .    .  |
13 |  .    .    .    .    .    .   @6    .    .    .    .    .    .  |
14 |  .    .    .    .    .    .   @2    .    .    .    .    .    .  |
15 |  .    .    .    .    .   @4   @1    .    .    .    .    .    .  |
16 |  .    .    .    .    .   @5    .    .    .    .    .    .    .  |
@6 face down  * your field  a-z a rival's  ? deserted  < > v ^ chute  # bank
Harvest: ash 6 (H9 6).
The die rolls in 2:58.
Season 1 has 100 descents left.

> dig F2 east, dig G5 east
You dug F2 east, dug G5 east, for 4 labor.
The lookout expects 6 grain for you.
```

The die was going to miss your field at H9. `try` showed, at no cost, that two chutes would bring it there with the 6 down, and the last command dug them. Where you turn the die matters: `try dig F2 east, dig G2 east` would have brought it there with a 2.

You have 8 labor for each descent, and it pays to keep some back, since a rival can turn the die above you. `forecast` shows the coming descent, `help` lists the commands, and `rules` says exactly how the die rolls and what land costs. Come back later with `login ash tumbling-barn`. A `login` or a `found` that doesn't succeed signs that connection out, so the orders after it are refused.

### Looking further ahead

The die first enters at column F, and then five columns further east each time, wrapping around. A field is bought for many descents, so look further ahead first. `forecast +1` shows the descent after the coming one, and so on up to `forecast +12`, which with `forecast` covers every entry column. It's free, and you can use it without a village.

The lookout supposes that nobody gives an order: each descent in between crushes the works that it meets and leaves the die as it comes to rest. If the season ends in between, the map shows clear land, and nobody harvests.

### Seasons

`status`, `forecast` and `try` say how many descents the season has left, counting the coming one. The last rolls and pays as any other. In that same instant:

- Whoever harvested most in the season wins it, however much they spent. Villages that tie each win. If nobody harvested, nobody wins.
- All fields, works and grain are gone. Everyone has 8 labor, and a first field is free again.
- The next season begins, so an order given during the telling belongs to it.

Villages keep their names, passwords, wins and harvests in all, and stay signed in. The die, its entry column, the descents' numbers and timing, and the count toward desertion all carry on.

`villages` ranks by this season's harvest, and shows wins. `seasons` gives the results of the latest ten seasons that had a winner. `status` gives your place in the latest finished season in which you harvested, which is 1 more than the number of villages that harvested more.

A game that was saved before there were seasons opens in season 1, with all that it had and a whole season's descents left. Its harvests so far count toward that season. The older server can't open it after that.

### Reading what the server sends

Each reply ends with an empty line. The reply to `rules` also has empty lines inside it, so a script that takes the first empty line for the end of that reply will be out of step from then on.

A refusal begins with `No:`, and a fault in the server with `Error:`. Lines that begin with `* ` are news: rivals' orders, and each descent, tip by tip. If you fall over 100 events behind, you miss the oldest, and get `* You missed some news. Look at the forecast again.` in their place. A mistyped first command or a wrong login ends the connection, with a line that begins `Goodbye:`.

## Limits

- An address isn't a person. The allowance can't stop someone who has several addresses, or who comes back each day, and a restart resets the counts.
- Each extra village brings one person 8 more labor, and a free field every season. With enough villages, they can take all the land.
- People who share an address share its allowance, as they do behind one router or proxy, or in one IPv6 /48.
- Someone who shares your address can keep your logins from there locked, by sending wrong passwords for your village.
- On a private network, one address can fill the server.
- A telnet client has to send plain lines, with no option bytes.

## What's proved, and what's only tested

A proved rule holds for every input, within the bounds under "Where the proofs stop". A tested one has been tried on examples, generated games or simulated failures.

**The die never cheats.** It's proved that opposite sides add up to seven, that each face follows from the one before by a tip, and that the die reaches the valley whatever is built. It enters at the column given above, turns just as `rules` says, and crushes the works that it lands on or strikes, and no others.

**The forecast comes true.** It's proved that a descent never comes before it's due, that no order puts it off, and that its path and faces are the forecast's unless the works change. If nobody gives an order, later descents also go as the lookout foresaw, even past a season's end, once the server has saved the season's length. It's only tested that the maps show what the lookout saw, that looking and `try` are free and change nothing, and that the die rolls on time, also after downtime.

**Your fields pay you.** It's proved that each field that the die touches pays its village once in a descent, with the first face pressed into it. Grain comes from nothing else. Each descent brings your labor back to 8, and nothing else adds to it.

**You get what you pay for.** It's proved that orders are accepted just when each is allowed and you can pay for them all, and that they're then carried out at their listed price. You never pay for a bank where the next descent enters, or for a chute in the valley or off the map. It's only tested that a refused order costs nothing.

**What's yours stays yours.** It's proved that between descents only your own orders spend your grain or labor. No rival can take or build on your fields within 1,000 descents of your last order, and no village is removed or has its password changed.

**Seasons are fair.** It's proved that a season ends with the descent that was set as its last, and that nothing else clears the land or the grain. The winners are just those who harvested most, a result never changes, and every village starts the next season equal. Places after the first, the order of tied winners, and ending a season with 10,000 villages are only tested.

**Only you give your village's orders.** It's proved that a connection gives orders only for a village that it founded or logged in to, and that a login succeeds only if the password check in Stet's library does. It's also proved that a line which asks to sign in leaves the connection with no village but one that it opened. It's only tested that those lines are recognized, that a password opens its own village and no other, that it can't be the village's name, and that nothing a rival is sent depends on it. How long a reply takes isn't compared.

**No address founds too many villages.** It's proved that a founding is saved only if the library's counts leave its address a try and a founding, and that it's then counted. It's only tested that this gives each address just its allowance, however many connections ask at once.

**You hear the news.** It's proved that each batch of news that's made for you has every event that it covers, apart from your own doings, or says that some was missed. Sending it, its order among the replies, and where that line stands are only tested.

**Crashes, races and crowds do no harm.** This is only tested. A crash or a bad disk doesn't lose a confirmed order, pay a harvest twice or end a season twice. Players who act at once can't get the same name, field or labor, and an order that races the die counts for just one descent. A full server has the memory for everyone that it let in.

### Where the proofs stop

- They say what an order, a founding or a descent does. It's only tested that a typed command, or an option such as `--season`, leads to the right one.
- They don't cover the words of a reply or of the news, the goodbyes, or the limits on passwords, lines and silence. Those are only tested too.
- They assume that the library's store works, and that the saved game began as a new one. Opening one from before seasons is only tested.
- They cover calls that return. Only the die's route is proved never to panic. A change that panics saves nothing.
- They share some things with the code, so a slip there would go unseen: the grid and its heights, the subtraction that gives a village's harvest this season, and which events are a village's own.

`stet prove --list-claims` lists every claim, and AGENTS.md says where the code and its tests are.
