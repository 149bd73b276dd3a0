# Chork Pops for Table Two

This is a word game for two waiters, played in a browser. The kitchen has shuffled the first sound of every word on the menu, so Table Two is getting "chork pops." You and Monsieur Spooner swap sounds between tables, and earn a tip for each word that you put right. It plays like the end of a game of dots and boxes: it can pay to give a few tips away, so that the other waiter has to hand you more. Spooner knows that, and afterward he tells you what he did.

## Starting it

It's written in Stet, and needs Node 22.15 or later. Run this, and open http://127.0.0.1:8080.

    stet run --watch

Stet's pages are experimental, and this one has only been tried in Chromium.

## How to play

Each word is on a plate. An arrow leads from each misplaced sound to the word that it belongs to, and if you follow the arrows you come back to where you began. That ring of words is a **loop**. Every swap either splits one loop in two or joins two into one.

A **tip is showing** when a sound is at a table that neighbors its own word's, so that one swap would send it home. Its arrow then has a coin. A loop is **open** if a tip is showing on it, and **shut** if none is. Whoever takes the last tip that's showing has to swap again, which opens a loop for the other waiter.

Press a coin to send a sound home, or press two words to swap their sounds. Pointing at a coin, or at the second word, says what the swap would do. Tab and Enter work too. Escape puts a picked word down, clears a hint and stops looking back. Under Options, a friend can take Spooner's place, and you can turn off the chimes.

### A win on Monday

The page first opens on Monday, against Spooner.

1. Swap "freep" and "dow," which restores "deep" and earns a tip.
2. Swap "cied" and "frow," "cralamari" and "drab," "dralamari" and "snessed," and then "snalamari" and "cow." That finishes the open loop, and you have 6 tips.
3. No tip is showing, so you have to open a loop. Swap "chork" and "sango," which opens one of just 4 words.
4. Spooner passes up those tips, and splits the loop into two pairs. Take them by swapping "sork" and "porbet," and then "mops" and "chango."
5. Swap "bame" and "gead," which opens the last loop. Spooner takes its 6 tips and explains his sacrifice, but you win, 10 to 6.

## The rules

### Swaps and tips

- Every word starts garbled, and you go first.
- A swap trades the sounds of two garbled words at neighboring tables. Tables are neighbors if they're side by side in a row, or one is straight behind the other. Diagonal tables aren't neighbors, and a table isn't its own.
- Each restored word earns a tip and stays fixed. After a swap that earns a tip, that waiter has to move again, and after any other the turn passes.
- A swap that restores two words earns two tips, but just one more move. With two moves, whoever finished a loop could open the next and take that too.
- Two house rules keep whoever is ahead from stalling. The last swap can't be made straight back, and loops can't be joined while a tip is showing.
- Each swap uses one from a shared supply. Service ends when they run out or none can be made, and the most tips wins.

### The menu

- A word's **sound** is its letters before the first a, e, i, o or u, and the rest is its ending. Sounds move as letters, so a moved c or g may read softly, and a q moves without its u.
- Every opening sound appears exactly once. When sounds are compared, k and q count as c, ph as f, and wh as w, so "kr" is "cr," and "sq" is "sk." The rule goes no further: "knish" and "noodles" count as different, as do "celery" and "soup," while "celery" and "kale" count as the same.
- No sound on a menu, put on any ending on that menu, makes a word that begins with "penis," "slut," "spaz," "cump," "fuck," "shit," "cunt," "twat," "wank," "piss," "fagg" or "nigg." This screen goes by the letters as typed, and is no promise about other words. "Cumbo" and "smutter" aren't screened.

### Evenings, help and stars

- There are seven nights, and Pot luck deals a new room each time. The first waiter can win every one of them, and a pot luck by 1 to 4 tips with perfect play.
- The shuffle isn't uniform. Each table's dish is one loop, as in "chork pops," and the kitchen then joins two neighbors' loops.
- The **order pad** lists the swaps. Pressing a line looks back at the room as it was.
- Hint shows a best swap, and your **outlook**, which is the final margin if both waiters play their best from there. Take back undoes the last swap that a person made, and any of Spooner's since.
- Beating Spooner on a night earns it a check, or a star if you had no help. **Help** is a hint, a Take back or "Play from here."
- Start over begins the game again and clears the record of help, so a replay can earn the star. It's available just when the game has a swap or has had help, on any evening and against either opponent.
- The browser remembers your checks and stars. A reload ends the game, and opens the first night that you haven't won, or Monday if you've won them all.

### Spooner's explanations

- Spooner plays perfectly, and passes up a tip only if taking one would do worse.
- He makes a **sacrifice** when he passes up a tip, whether he leaves you an open loop or none. He also makes one when he leaves you an open loop, and next gets a longer loop and more tips than you did. He explains each in order, once your turn and his next have both ended.
- The loop lengths and tips that he quotes match the board, including a loop that he says you could have opened.
- If he passed up a tip and left you no open loop, he names the loop that he split and its two shut parts, the shorter first. "Show the split" and "Show the prize" then show the room just after his swap and just after yours.
- He says that you "had to" open a loop only if no tip was showing before your last swap, and no legal swap would have opened a shorter loop. If a tip was showing, he just says what you left him.
- If no tip was showing and you could have opened a shorter loop, he names the shortest, whether or not it would have scored better. He goes on to name the one that you did open: "From the loop of 5 I took 1 tip."

### Going over the game

- When service ends, and never before, the result card offers "Go over the game," whatever the result, the evening or the opponent.
- A **slip** is a swap that lowers its maker's outlook, and its cost is the drop. One that changes the outlook among win, draw and loss is a turning point.
- The review gives the first waiter's opening outlook, and then each slip once, in order, from its maker's side. It adds up: that outlook, less the cost of their slips, plus the cost of the other's, is the final margin.
- A slip's better swap is the one that Hint would have shown. All four words read as they did just before the slip, and your own two are in the order that you picked them.
- "Show the better swap" looks back at the room just before the slip, and marks those two words. It changes nothing, and isn't help. "Play from here" returns the game to exactly that position.
- While the review is open, each slip's line on the order pad shows its cost. Each explanation in which Spooner passed up a tip, a shut loop included, ends with the cost of a tip: how far his outlook would have dropped by the best swap that earned one.
- The review goes away, even half worked out, whenever the game changes, and only then. Looking back and Escape leave it open, and it stays while a pot luck is still cooking.

### Leaving a game

- A game is in progress while it has a swap and service hasn't ended. So it isn't once all of its swaps are taken back, or after "Play from here" on swap 1.
- During one, choosing another night, Pot luck or the other opponent first asks "Leave this game?" That includes choosing Pot luck during a pot luck. Nothing else asks: not Start over, Take back, or choosing the night or opponent that's already chosen.
- Only "Leave" carries out the choice. "Keep playing" or Escape keeps the game, its night and its opponent. Spooner goes on serving while the question is open.
- A pot luck takes a moment to cook. It's called off by answering a later question with "Keep playing" or Escape, by choosing the night that's on show, or by opening another evening. Otherwise it opens when it's ready, and replaces any swaps that were made meanwhile without asking. A question that's still open then goes away.

### Ordering for Table Two

- "Order for Table Two," under Options, lets you put a dish of your own on the menu, on any evening and against either opponent. It's disabled while the order pad has a swap on it. Enter orders, and Escape or a press outside the box cancels.
- A dish is two words. Each has 3 to 10 letters from a to z, and has an a, e, i, o or u, but not as its first letter. Capitals and extra spaces are ignored, and otherwise the plates keep the letters that were typed.
- The other tables keep their dishes, and the menu's rules still hold, between the order's two words too. So Monday refuses "turkey toast," "mushy peas" (it has mango) and "cheese dumplings." The sounds of the dish that's being replaced are free.
- Before anything is typed, the box lists the other tables' sounds in alphabetical order, and says that they're taken. The list, like the order, is always for the evening on show. A pot luck that's cooking still opens, with pork chops, and leaves the box open with its text.
- A refusal says why in a sentence, and the text stays to be corrected. It says "the first word" or "the second word," since what was typed is on no plate. If a sound is repeated in another spelling, it gives both spellings. An order that's refused or canceled changes nothing.
- A refusal gives just the first fault that it finds. It looks at the number of words, the first word, the second, and a sound that the two share. Then it looks for the first word on the new menu that repeats a sound, and last for a rude word.
- The first word takes the place of "pork," and the second of "chops." The loops, the supply, best play and the page's title stay as they were, and an order neither earns nor costs a star. Once served, the dish has the picture 🍽️.
- The order lasts through Take back, Start over, "Play from here" and a change of opponent. Opening another evening, reloading or ordering "pork chops" brings back the usual dish and its picture.

### The drawing

- Every tip that can be taken has a coin on its own arrow, on a wide screen or an upright one, with or without an order. Two words that one swap restores share a coin, and coins stay far enough apart to press.
- Shut loops at the same or neighboring tables differ in color.
- A word that's too wide for its place is drawn narrower. The kitchen's own words never are.
- Every word that the page quotes is the word on the plate at that moment.

## What's proved, and what's only tested

    stet prove
    stet test    # needs Chromium

A proof covers every board and every swap. It covers figures and judgments, and not how the page words or draws them. Apart from a few small helpers, the proofs don't say that a call ends, or that it doesn't panic. So they don't say how quick Spooner is, or that Pot luck ever finds a room.

**Swaps and tips.** These rules are proved: a swap is accepted just when they allow it, moves no other sound, and scores as they say. A refused swap really breaks the rule that's picked out, and the house rules never forbid taking a tip. It's also proved that every swap splits or joins loops and leaves the others alone, that each garbled word is in just one listed loop, and that a game's record is a run of legal swaps, whose earlier part survives rewinding.

**The menu.** It's proved that no swap repeats, loses or makes up a sound, and that every menu keeps the rules on repeated sounds and rude words. Respelling the sounds, having the right list of rude beginnings, and finding a menu with a word for each place are only tested. So is that the kitchen's own spellings all sound different.

**Evenings.** It's proved that any pot luck that's dealt can be won by 1 to 4 tips. That the seven nights can be won is tested, by running the proved solver on each. How the kitchen shuffles is only tested, and so are four things that rest on it:

- A shut loop stays at one table.
- The house rules never end an evening while two garbled words are neighbors.
- The reason that's given when a word can't be picked is true.
- When you "had to" open a loop, no swap would have opened none.

**Spooner.** The solver, which gives his swaps and the hints, is proved to match a search of every line, and to pass up a tip only when it has to. That covers its memory of positions, with any supply, in a room of up to 26 tables. That limit is checked on every call. It's proved that every sacrifice that has played out is found, once and in order, and nothing else is. Its loop lengths and tips are proved too, as are the judgments of what he did and of what choice you had. It's only tested that service never ends so soon after he passes up a tip that it goes unexplained.

**The review.** It's proved that every slip is found, once and in order, with the right maker and outlooks, and nothing else is. So are the opening outlook, the turning points, each cost of a tip, and that a finished game adds up. Each better swap is proved to be legal and to keep the outlook, but it's only tested that it's the one that Hint shows.

**Leaving a game.** It's proved that a choice of evening or opponent takes effect only after a check, which a game in progress passes only if the question was accepted, and any other game always passes. The check is made when you choose, and not again when a pot luck is ready. It's only tested that the check is given the game on the screen, that "Leave" is the button that accepts, and that nothing else asks.

**Ordering.** It's proved that an order is taken just when it's a dish that the menu's rules allow. It replaces two words in a row and no others, and leaves the opening position, the game and the record of help as they were. A refused one leaves the menu too. It's checked on every call that the order pad is empty. Splitting the typed text into words, finding Table Two, choosing a refusal's reason and listing the taken sounds are only tested.

**The drawing.** It's proved that every tip that can be taken has a coin, and that each coin makes a legal swap that sends a sound home, and lies on that sound's arrow. It's checked on every call that there's room: an arrow with no room for its coin takes another bend, and if none of the 13 had any, the drawing would panic. It's only tested that this doesn't happen, even in crowded rooms with the widest plates. Coins' middles are proved to be at least 44 units apart, but measuring that distance is only tested. So is that a pair has just one coin, and that no coin's middle is on a word or off the floor. In a crowded room, a coin's edge can overlap a plate. Shut loops close together are proved to get different color numbers, but finding their tables, and that four colors are enough, are only tested.

**Everything else is only tested,** including the sentences, the stars, Start over, how long an order or a review lasts, and that Spooner makes the solver's swap. Page tests play whole evenings and read back what's shown, and some use the keyboard or a phone's screen. On random games, each number that Spooner says is compared with a separate count. A second version of the game, which shares none of the rules' code, checks the solver's advice, the slips and the costs of tips, in case the proofs' rules aren't the ones that were meant. No test listens to the chimes.

## The code

It's all in site/src, where a file's tests and styles have its name. `stet release` writes the site to site/dist.

| Part | Files |
|-|-|
| The rules | board, room, service, game |
| Best play and its explanations | solver, shapes, sacrifice, review |
| Only for proofs | perfect_play, renaming, and the lemmas in proofs/ |
| The evenings | menu and dishes.txt, kitchen, week, ordering |
| Sentences | narration, wording, opponent |
| The drawing | geometry, floor_plan, arrows, coins, layout, loop_colors |
| The page's state | play, tonight, picking, hints, looking_back, going_over, leaving, spooner, background, progress, chimes |
| Views | app, dining_room, scenery, scoreboard, prompt, order_pad, order_box, calendar, review_card, help |
| Only for tests | helpers, page_helpers, and the second version of the game in loop_game |

The page uses Stet's look, icons, dialog and menus, and leaves out these parts:

- It has no extra/data_table, since the order pad and the review are lists in a fixed order, with no columns to sort.
- The nights aren't tabs, since those select as soon as an arrow key is pressed, and choosing a night asks to leave the game.
- The review isn't a dialog, which would cover the room that its buttons show.
- Toasts and tooltips would cover the arrows. Previews and refused swaps go in a line above the room, and a refused order under its text.
- The order isn't a combobox, since a dish is made up and there's no list to pick from.
- It needs no shortcuts, since its only key of its own is Escape.
