{"sky":{"seed":1,"world":"Nymoth","calendar":{"months":["Frostfall","Thawmarch","Seedwane","Rainmere","Bloomtide","Brighttide","Haymere","Goldrise","Reapwane","Rustmere","Mistmere","Nightmere"]},"bodies":[{"name":"Kesiel","figure":"sun","orbit":{"wheel":{"period":360,"start":0},"epicycle":{"period":360,"start":0},"swing":0},"home":"lantern"},{"name":"Veshis","figure":"moon","orbit":{"wheel":{"period":34,"start":151},"epicycle":{"period":34,"start":151},"swing":0},"home":"eel"},{"name":"Druux","figure":"dark_moon","orbit":{"wheel":{"period":58,"start":323},"epicycle":{"period":58,"start":323},"swing":0},"home":"ox"},{"name":"Zanen","figure":"piper","orbit":{"wheel":{"period":360,"start":0},"epicycle":{"period":81,"start":346},"swing":77847},"home":"loom"},{"name":"Ashai","figure":"digger","orbit":{"wheel":{"period":360,"start":0},"epicycle":{"period":147,"start":202},"swing":185056},"home":"loom"},{"name":"Corai","figure":"whisperer","orbit":{"wheel":{"period":1132,"start":330},"epicycle":{"period":360,"start":0},"swing":125040},"home":"anvil"},{"name":"Morune","figure":"champion","orbit":{"wheel":{"period":2364,"start":149},"epicycle":{"period":360,"start":0},"swing":48168},"home":"hare"},{"name":"Quilune","figure":"giver","orbit":{"wheel":{"period":3778,"start":294},"epicycle":{"period":360,"start":0},"swing":28241},"home":"gate"},{"name":"Ulmux","figure":"pilgrim","orbit":{"wheel":{"period":10733,"start":359},"epicycle":{"period":360,"start":0},"swing":9305},"home":"loom"}],"constellations":[{"sign":"ox","name":"Hollow Ox","start":0},{"sign":"gate","name":"Laughing Gate","start":25},{"sign":"eel","name":"Amber Eel","start":58},{"sign":"loom","name":"Burning Loom","start":96},{"sign":"whale","name":"Drowned Whale","start":124},{"sign":"fox","name":"Salt Fox","start":158},{"sign":"lantern","name":"Crooked Lantern","start":172},{"sign":"hare","name":"Winter Hare","start":216},{"sign":"crown","name":"Silver Crown","start":239},{"sign":"key","name":"Lost Key","start":268},{"sign":"moth","name":"Copper Moth","start":303},{"sign":"anvil","name":"Sleeping Anvil","start":326}]},"today":360001,"characters":[{"name":"Mira","birthday":350716},{"name":"Tobin","birthday":349861}],"forecasts":[{"name":"Mira","day":360000,"luck":"bad","heeded":[{"body":"Kesiel","manner":{"angle":"square"}},{"body":"Zanen","manner":{"angle":"square"}},{"body":"Ashai","manner":{"angle":"square"}}],"text":"Mira, 1 Frostfall 1000: a bad day.\n  Secrets: A name that you buried will be spoken aloud.\n    (Kesiel at 0° is square birth Corai at 270°)\n  Battle: Count them again.\n    (Zanen at 12° is square birth Morune at 282°)\n  Health: The cure on offer is worse than the complaint.\n    (Ashai at 346° is square birth Kesiel at 76°)\n"},{"name":"Tobin","day":360000,"luck":"mixed","heeded":[{"body":"Veshis","manner":{"angle":"square"}},{"body":"Kesiel","manner":{"angle":"sextile"}},{"body":"Quilune","manner":{"angle":"trine"}}],"text":"Tobin, 1 Frostfall 1000: a mixed day.\n  Secrets: What everyone knows is wrong.\n    (Veshis at 235° is square birth Corai at 325°)\n  Health: A fever in the house will break.\n    (Kesiel at 0° is sextile birth Kesiel at 301°)\n  Battle: An old lesson comes back to your hands in time.\n    (Quilune at 33° is trine birth Morune at 153°)\n"},{"name":"Mira","day":360254,"luck":"good","heeded":[{"body":"Veshis","manner":{"angle":"trine"}},{"body":"Druux","manner":{"angle":"sextile"}},{"body":"Corai","manner":{"angle":"opposite"}}],"text":"Mira, 15 Reapwane 1000: a good day.\n  Battle: Stand your ground, which is better ground than it looks.\n    (Veshis at 45° is trine birth Morune at 282°)\n  Health: You have one more mile in you than you think.\n    (Druux at 62° is sextile birth Ashai at 121°)\n  Wealth: A bargain has a second page.\n    (Corai at 49° is opposite birth Quilune at 230°)\n"},{"name":"Tobin","day":360254,"luck":"good","heeded":[{"body":"Veshis","manner":{"angle":"trine"}},{"body":"Druux","manner":{"angle":"trine"}},{"body":"Kesiel","manner":{"angle":"sextile"}}],"text":"Tobin, 15 Reapwane 1000: a good day.\n  Travel: The long way round is the quick way today.\n    (Veshis at 45° is trine birth Veshis at 161°)\n  Health: An old ache packs its things and leaves.\n    (Druux at 62° is trine birth Kesiel at 301°)\n  Love: Someone has been rehearsing what to say to you. Let them finish.\n    (Kesiel at 254° is sextile birth Zanen at 314°)\n"}],"accounts":[{"name":"Mira","day":360000,"text":"I foretold Mira a bad day, and it was bad: \"the ferry sank\"\n  Just as I said. I take no pleasure in it, beyond the usual.\n"},{"name":"Tobin","day":360000,"blamed":{"body":"Veshis","manner":{"angle":"trine"}},"text":"I foretold Tobin a mixed day, and it was good.\n  In a sense, this confirms the method. I overlooked this, which favored\n  matters of secrets:\n    (Veshis at 235° is trine birth Druux at 354°)\n  I had never thought much of Veshis's trines. I am raising the weight from 1\n  to 2. The forecast stays as I wrote it.\n"}],"advice":[{"names":["Mira","Tobin"],"day":360254,"text":"The best wedding day for Mira and Tobin is 15 Reapwane 1000.\n  It meets every condition: good for Mira, good for Tobin, Zanen direct, Druux\n  full.\n    (Druux at 62° is in the Amber Eel)\n    (Zanen at 235° is in the Winter Hare)\n"}],"weights":{"misses":[[{"body":"Veshis","manner":{"angle":"trine"}},1]]}}