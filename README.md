# Chork Pops for Table Two

The kitchen has shuffled the first sound of every word on the menu. You and Monsieur Spooner take turns swapping sounds between neighboring tables, and earn a tip and another move for each word that you put right. It plays like the end of a game of dots and boxes: whoever takes the last tip has to open the next loop, so it can pay to give a short loop away. Spooner knows that, and afterward he tells you what he did.

    stet run --watch    # serves it at http://127.0.0.1:8080
    stet test           # needs Node 22.15 or later, and Chromium
    stet prove
    stet release        # writes the site to site/dist

It's written in Stet, whose pages are experimental. This one has only been tried in Chromium.

## The owner's rules

The brief left these open, and the owner has settled them.

**The menu is polite**

- No sound on a menu, put on any ending on that menu, makes a word that begins with "penis," "slut," "spaz," "cump," "fuck," "shit," "cunt," "twat," "wank," "piss," "fagg" or "nigg." An order that would allow one is refused. That screen is a short list, and no promise about other words. "Cumbo" and "smutter" aren't screened.

**Each sound appears once**

- When openings are compared, k and q count as c, ph as f, and wh as w. So "kr" is "cr," and "sq" is "sk." That applies between an order's two words too.
- An order that repeats a sound in another spelling is refused, with a sentence that gives both spellings. Plates keep the letters that were typed, and a q moves without its u.
- Spelling can't settle every sound, and the rule goes no further. "Knish" and "noodles" count as different, as do "celery" and "soup," while "celery" and "kale" count as the same. The polite screen goes by the letters as typed.

**Spooner explains shutting a loop**

- It's a sacrifice when a tip was showing and his swap leaves you no open loop. He names the loop that he split and its two shut parts, the shorter first. He explains it when he does the others, and in order among them.
- Its two buttons, "Show the split" and "Show the prize," show the room just after his swap and just after yours.
- Whenever he says "though you could have opened," he goes on to name the loop that you did open: "From the loop of 5 I took 1 tip."

**The page asks before a game is thrown away**

- A game is in progress from its first swap until service ends. During one, choosing another night, Pot luck or the other opponent first asks "Leave this game?" "Keep playing" or Escape keeps the game, its night and its opponent, and only "Leave" carries out the choice.
- Nothing else asks: not Start over, Take back, or choosing the night or opponent that's already chosen.
- Pot luck always deals a new room, so it asks during a pot luck too. A game whose swaps have all been taken back isn't in progress. Spooner goes on serving while the question is open.
- A pot luck that's already cooking is called off by answering a later question with "Keep playing" or Escape, or by choosing the night that's on show. Otherwise it opens when it's ready, and a question that's still open goes away.

**Going over the game**

- When service ends, and never before, the result card offers "Go over the game," whatever the result, the evening or the opponent.
- A waiter's outlook is the final margin if both play their best from that moment, as Hint gives it. A slip is a swap that lowers its maker's outlook, and its cost is the drop. One that changes the outlook among win, draw and loss is a turning point.
- The review gives the first waiter's opening outlook, and then each slip once, in order, from its maker's side. It adds up: that outlook, less the cost of their slips, plus the cost of the other's, is the final margin.
- A slip's better swap is the one that Hint would have shown, and all four words read as they did just before the slip. Your own two are in the order that you picked them.
- "Show the better swap" looks back at the room just before the slip, and marks those two words. It changes nothing, and takes away no star.
- "Play from here" returns the game to exactly that position. It counts as taking back, so a win earns a check and no new star. From a slip on swap 1 no swap stands, so leaving doesn't ask until one is made.
- While the review is open, each slip's line on the order pad shows its cost. Each explanation in which Spooner passed up a tip, a shut loop included, ends with how far his outlook would have dropped by the best swap that earned one.
- The review goes away, even half worked out, whenever the game changes, and only then. Looking back and Escape leave it open, and it stays while a pot luck is still cooking.

**Ordering for Table Two**

- "Order for Table Two," under Options, is available on any evening and against either opponent. It's disabled while the order pad has a swap on it. Enter orders, and Escape cancels.
- A dish is two words. Each has 3 to 10 letters from a to z, and has an a, e, i, o or u, but not as its first letter. Capitals and extra spaces are ignored.
- Before anything is typed, the box lists the other tables' opening sounds in alphabetical order, and says that they're taken. The list is always for the evening on show.
- An order that can't be taken is refused with a sentence that says why, and its text stays to be corrected. One that's refused or canceled changes nothing.
- The first word takes the place of "pork," and the second of "chops." The loops, the supply and best play stay as they were, and an order neither earns nor costs a star. Once served, the dish has the picture 🍽️. Ordering "pork chops" brings back the usual dish and its picture.
- The order lasts through Take back, Start over, "Play from here" and a change of opponent. Opening another evening, or a reload, brings back the pork chops. The page's title stays as it is.
- Every word that the page quotes is the word on the plate at that moment.
- An order is also refused if it would repeat an opening sound, or fail the polite screen. Those rules hold for every menu, and the other tables keep their dishes. So Monday refuses "turkey toast," "mushy peas" (it has mango) and "cheese dumplings." The sounds of the dish that's being replaced are free.
- A refusal says "the first word" or "the second word," since what was typed is on no plate.
- An order is for the evening on show when it's placed. A pot luck that's cooking still opens, with pork chops, and leaves the box open with its text.
- A press outside the box cancels too.
- A word that's too wide for its place is drawn narrower. The kitchen's own words never are.

**Each tip has a coin**

- Every tip that can be taken has a coin on its own arrow, wide or upright, with or without an order. Two words that one swap restores share a coin, and coins stay far enough apart to press.

**Also**

- Shut loops at the same or neighboring tables differ in color.
- A reload ends the game.
- A pot luck that's cooking replaces any swaps that are made meanwhile.
- Start over clears the record of help, so a replay without any earns a star. It's available whenever the game has a swap, or has had a hint, a Take back or "Play from here," on any evening and against either opponent. It's disabled only in a game with none of these.
- A sound is its letters, so a moved c or g may read softly.

## Playing

Press a coin to send a sound home, or press two words to swap them. Pointing at a coin, or at the second word, says what the swap would do. Tab, Enter and Escape work too.

There are seven nights, each of which can be won, and Pot luck makes up more. Hint shows a best swap. Press a line of the order pad to see the room as it was. When service ends, "Go over the game" lists the slips, and lets you play on from before any of them. Under Options, a friend can take Spooner's place, and before the first swap you can order a dish of your own for Table Two. The browser remembers the nights that you've won, with a star if you used no hint and took nothing back.

## The rules

- Every opening sound appears exactly once, and every word starts garbled.
- A swap trades the sounds of two garbled words at neighboring tables. Diagonal tables aren't neighbors, and a table isn't its own.
- Each restored word earns a tip and stays fixed. After a swap that earns a tip, that waiter has to move again.
- Each swap uses one from a shared supply. Service ends when they run out or none can be made, and the most tips wins.
- Spooner makes a sacrifice when he passes up a tip, whether he leaves you an open loop or none. He also makes one when he leaves you an open loop, and next gets a longer loop and more tips than you did. He explains it once your turn and his next have both ended.
- The loop lengths and tips that Spooner quotes match the board, including a loop that he says you could have opened.
- Spooner says that you "had to" open a loop only if no tip was showing before your last swap, and no legal swap would have opened a shorter loop. If one would have, he names the shortest that you could have opened, whether or not it would have scored better. If a tip was showing, he just says what you left him.

The brief left these open:

- **Extra moves don't pile up.** A swap that restores two words earns two tips and one more move. With two moves, whoever finished a loop could open the next and take that too, and there'd be no point in giving one away.
- **Two house rules stop stalling.** The last swap can't be made straight back, and loops can't be joined while a tip is showing. Without them, whoever was ahead could undo every swap until the supply ran out.
- **The shuffle isn't uniform.** Each table's dish is one loop, as in "chork pops," and the kitchen then runs two neighbors' loops together.

## What's proved

These hold for every board and every swap. A "sound" is the letters before a word's first a, e, i, o or u. Two are the same if they match once k and q are read as c, ph as f, and wh as w. That respelling is only tested.

**The board**

- No sound is repeated, lost or made up, and no two words on a menu open with the same one. If the menu has a word for each place, each of its sounds is served once.
- No sound on a menu, put on any of its endings, makes a word that begins with one of the screened beginnings, so no plate shows one. It's only tested that the page has the owner's list, and an order can still make other rude words.
- Every swap splits one loop or joins two. The two parts have just the words of the whole, and no other loop changes.
- Each garbled word is in just one of the listed loops.
- Tables are neighbors just when they're side by side in a row, or one is straight behind the other.

**The game**

- A service opens just when its board fits the room and every word is garbled. It opens on your turn, with no tips earned.
- A swap is accepted just when it's legal: the supply isn't spent, both words are garbled, their tables are neighbors, it isn't the last swap made straight back, and it doesn't join loops while a tip is showing. A refusal picks out a rule that the swap really breaks.
- A swap trades its two words' sounds, and moves no other.
- A restored word stays restored. Each has one tip, which goes to the waiter who restored it and stays there. The same waiter moves again just when a word was restored. The leader is whoever has more tips.
- Service ends just when no swap is legal. While the supply lasts, a tip that's showing can always be taken.
- Each moment of a game follows from the one before by the legal swap that it records, and a game has no more swaps than its supply. Rewinding keeps the earlier moments as they were.

**Spooner's play**

- The solver, which gives his swaps and the hints, plays perfectly in any room of up to 26 tables, with any supply. Its margin is that of a search of every line, and its swap is legal and gets that margin. It passes up a tip only if taking one would do worse. The proof covers its memory of positions. The limit of 26 tables is checked on every call.
- Any room that Pot luck deals can be won by the first waiter, by 1 to 4 tips with perfect play.

**His explanations**

- Every sacrifice that has played out is found, once and in order, and nothing else is.
- An explanation's figures for what was played come from two turns in a row, yours and then Spooner's. Each loop is a real, open loop on the board at the start of its turn, none is listed twice, no open loop is left out, and the tips are the number of words restored in that turn.
- He's judged to have passed up a tip just when a legal swap would have restored a word. The swap that he made restored none.
- He's judged to have shut a loop just when he passed up a tip and left none showing. His swap then split one loop in two, and the three lengths are those on the boards before and after it, with the shorter part first. Your turn after it was one swap, which earned nothing.
- Your last swap is judged to be forced only if no tip was showing, and no legal swap would have opened a shorter loop. If no tip was showing and it isn't judged forced, the loop that you could have opened is one that a legal swap opens. It's shorter than yours, and no swap opens a shorter one.

**The review**

- Every slip is found, once and in order, and nothing else is. Its maker and its two outlooks are those of that moment, by a search of every line, and so is the first waiter's opening outlook.
- The review of a finished game adds up: the opening outlook, less the cost of the first waiter's slips, plus the cost of the other's, is the final margin.
- Each better swap was legal at its moment, and keeps the outlook. It's only tested that it's the same one that Hint shows.
- A slip is judged a turning point just when it changes the outlook among win, draw and loss.
- What taking a tip would have cost Spooner is worked out for each swap in which he passed one up, and for no other. The cost is how far his outlook would have dropped by the best swap that earned a tip.

**Leaving a game**

- Choosing an evening or an opponent takes effect only after a check that the game may be left. A game in progress passes only if the question was accepted, and any other game always passes.
- The check is made when you choose. So a pot luck that's still cooking replaces any swaps that you make meanwhile, without asking again.
- It's only tested that the check is given the game on the screen, that "Leave" is the button that accepts, and that nothing else asks.

**Ordering**

- An order is taken just when it's a dish, and the new menu would repeat no sound and could make no screened word. A dish is two words of 3 to 10 letters from a to z. Each has an a, e, i, o or u, and doesn't begin with one.
- An order puts its two words in place of two in a row on the menu, and changes no other word. What's proved of the board still holds.
- An order leaves the evening's opening position, the game and the record of hints as they were. One that's refused leaves the menu as it was too.
- It's checked on every call that the order pad is empty. It's only tested that the typed text is split into the right words, ignoring capitals and extra spaces, and that they end up at Table Two.

**The drawing**

- Every tip that can be taken has a coin that takes it. Each coin's swap is legal and sends a sound home, and the coin lies on that sound's arrow.
- It's checked on every call that there's room. An arrow with no room for its coin takes another bend, and if none of the 13 had any, the drawing would stop with a panic. It's only tested that this doesn't happen.
- Any two coins are placed far enough apart to be pressed, with 44 units of the drawing between their middles. Measuring that distance is only tested.
- Given each shut loop's table, two at the same or neighboring tables get different color numbers. Finding the tables is only tested, and so is that the four styled colors are enough.

The proofs cover these figures and judgments, and not how the page words or draws them. Apart from a few small helpers, they don't say that a call ends, or that it doesn't panic. So they don't say how quick the solver is, or that Pot luck ever finds a room.

## What's only tested

- That each night can be won. A test runs the proved solver on all seven.
- That the proofs' rules are the ones that were meant. A second version of the game, which shares none of their code, judges the solver's advice at every swap of whole games: on each night, in pot lucks, and in a room of the largest size. It also works out the slips again in sloppy games on each night and in pot lucks, and what Spooner saved on each night.
- How the kitchen shuffles, and that it finds a menu with a word for each place. Four things rest on its shuffle, and are tested on the nights and in pot lucks: that a shut loop stays at one table, that the house rules never end an evening while two garbled words are neighbors, the reason that's given when a word can't be picked, and that when you "had to" open a loop, no swap would have opened none.
- That once Spooner has passed up a tip, service never ends before your turn does, which would leave it unexplained.
- Putting figures and judgments into sentences. On random games, each number that Spooner says, and whether he says "had to" or "passed up a tip," is compared with a separate count. Each word that a slip quotes is looked up on that moment's plates. Hints, previews, refusals and the review's first lines are tested by example.
- That openings which are spelled differently also sound different, by a list of allowed spellings. That covers only the kitchen's dishes, so an order can put a kn beside an n.
- That the order box lists just the sounds that are taken, in order.
- Which reason a refused order is given, the spellings that it quotes, an order's picture, how long an order lasts, that canceling changes nothing, and that the box works by keyboard and on a phone. That the widest orders stay on their plates, and leave room for the arrows.
- That there's room for every coin, even with two tables' sounds shuffled together on the widest plates. That a pair has just one coin, and that no coin's middle is on a word or off the floor. In a crowded room, a coin's edge can overlap a plate.
- That the review on the screen is of the game on the screen, and goes when that changes. That "Play from here" rewinds to the moment before the slip, and earns no star. That the review works by keyboard and on a phone.
- That Start over is available just when the game has a swap or has had help, and that it brings the star back within reach.
- All that the page draws and does, including that Spooner makes the solver's swap, that wins and stars are saved, and that the question works by keyboard and on a phone. Page tests play whole evenings, and read back the scores, loops, arrows, order pad and explanations. No test listens to the chimes.

## The code

It's all in site/src, with each file's tests and styles beside it.

| Part | Files |
|-|-|
| The rules | board, room, service, game |
| Spooner | solver, shapes, sacrifice |
| Going over a game | review |
| Only for proofs | perfect_play, renaming, and the lemmas in proofs/ |
| The evenings | menu and dishes.txt, kitchen, week, ordering |
| Words and layout | narration, wording, opponent, geometry, floor_plan, arrows, loop_colors |
| State | play, progress, chimes |
| Views | app, dining_room, scenery, scoreboard, prompt, order_pad, order_box, calendar, review_card, help |

The page uses Stet's look, icons, dialog and menus. It leaves out these parts:

- extra/data_table, since the order pad and the review are lists in a fixed order, with no columns to sort.
- Tabs, since their arrow keys select at once, and choosing a night asks to leave the game in progress.
- A dialog for the review, which would cover the room that its buttons show.
- Toasts and tooltips, which would cover the arrows. Previews and refused swaps go in a line above the room, and a refused order under its text.
- A combobox for the order, since a dish is made up and there's no list to pick from.
- Shortcuts, since the only key of its own is Escape.
