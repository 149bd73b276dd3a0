🍬 jelly beans
🍰 lemon meringue
🥗 mixed salad
🍜 sesame noodles
🥟 steamed dumplings
🌮 bean tacos
🍞 french toast
🐟 smoked haddock
🥖 garlic bread
🦞 grilled lobster
🧁 blueberry muffin
🍛 lentil curry
🍩 glazed donut
🍨 mango sorbet
🥨 salted pretzel
🍚 fried rice
🍓 strawberry trifle
🍫 vanilla fudge
🍨 hot fudge sundae
🍰 red velvet cake
🌯 black turtle beans
🍲 green lentil soup
🍗 honey glazed turkey
🐟 lemon butter sole
🥩 slow roast beef
🍩 fresh jam donut
🍄 creamy mushroom risotto
🦑 deep fried calamari
🍆 stuffed baby marrow
🥣 spicy tomato broth
🦐 grilled jumbo prawns
🍔 double vegan burger
🥤 frozen mango smoothie
🦀 dressed snow crab
🥩 slow roast garlic lamb
🍲 hearty black bean soup
🦐 crispy fried jumbo prawns
🐟 maple glazed smoked salmon
🍰 dark velvet fudge cake
🍜 spicy sesame beef noodles
🥟 steamed scallop lotus dumplings
🍨 double banana toffee sundae
🥗 fresh green garden salad
🍛 mild red lentil dal
🧁 jumbo lemon bran muffin
🦞 flame grilled buttered lobster
🍔 double stacked bacon melt
🥩 slow braised honey garlic lamb
🌮 crispy fried black bean tacos
🍜 spicy grilled jumbo prawn noodles
🍰 grand dark velvet fudge cake
🍲 hearty smoked red lentil broth
🐟 flame roast maple glazed salmon
🍨 jumbo frozen toffee banana sundae
🥟 fresh steamed snow crab dumplings
🥣 classic creamy leek barley soup
